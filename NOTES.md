# Notes

## Open questions about the spec
- **What does "reversed" mean for a route of several conversions?** Here it means walking the listed
  conversions backward. So "1" to a flag is exact (text to int to bool), although converting `true`
  to text afresh gives "true".
- **Is 0.1 the same number as a float and as text?** Here it is. A float stands for the shortest
  decimal that reads back as it, except that a whole float in Int's range stands for that very
  integer. Otherwise nearly every price would be lossy.
- **Which way does a lossy 3.5 go?** Toward zero, to 3, as in most languages.

## Rules that must always hold
1. If my conversion is graded exact, reversing it gives back my original value.
2. If my conversion is graded exact or respelled, it still means what I sent.
3. I never get a result that's graded worse than the tolerance that I named.
4. If some route loses nothing, I never get one that does.
5. My digits never pass through a float on the way to an integer.
6. What I get has the type that I asked for, and a value that already had it is left alone.
7. Every conversion that was made is listed, with its place and its grade.
