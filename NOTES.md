# Notes

## Open questions about the spec
- **Does a piece of a match compete with it?** A shape that matches a feature usually has many pieces
  that match too, so counting them would make nearly every feature ambiguous. The largest matches
  are reported, and each stands for its own pieces. There's one exception. If a feature is never
  shown without a second one, and its match has the second one's part in it, then what's left without
  that part competes too, provided that it matches. A solver might settle that by elimination, but
  the spec's rule doesn't, so the feature is called ambiguous.
- **Must a component be in one piece?** It's taken to be strokes that touch or cross, since otherwise
  any strokes that happen to be the same distance apart compete. A puzzle can say `allow gaps`.
- **Do permitted reflections combine?** They do, since two shapes that are each the same as a third
  have to be the same as each other. So left-right with up-down also permits a half turn.
- **Is a permitted reflection something that the solver has to be shown?** It's taken as given, so a
  test may mirror a part that no example mirrors.

## Rules that must always hold
1. How I enter a stroke never matters: whole or in aligned pieces, in either direction, once or twice.
2. A shape is found wherever it's shifted to, and under the reflections that I permit and no others.
3. A shape is matched to a feature only if it's in every example with that feature, and in no other.
4. No competing match is hidden from me: every shape that matches is reported, or is a piece of one
   that is.
5. A feature is never called inferred when another shape or another feature competes for it.
6. A test symbol is never passed if it needs a feature or strokes that the examples don't show.
7. A mistake in my file is refused with its line, and never checked as if it were another puzzle.
