# Notes

## Open questions about the spec
- **What is "one level" up when the direct layout doesn't define the block?** That layout's version
  is then the one that it inherits, so `{% parent %}` gives the nearest version above. It never
  skips a version.
- **What happens to a value that isn't in text, an attribute or a link,** such as one in a script,
  a style or a comment? No escape is right for all of those, so the page is refused.
- **What happens to a `javascript:` link in the data?** The page is refused. Putting a dead link in
  its place would let the page be published with nobody noticing.
- **May data ever be inserted as HTML?** No. The spec says that it can never open a tag, so there
  is no "raw" or "safe" switch.

## Rules that must always hold
1. My data can never open a tag, close one, or get out of the attribute that I put it in.
2. My data is escaped once, for the place where it lands, so a reader sees exactly what I gave.
3. My data can never turn a link into a script.
4. The most specific override of a block wins, and `{% parent %}` goes up exactly one level.
5. A fragment that I pass to a component sees my variables, and never the component's.
6. Every part of the page is traced to the template line that produced it.
7. If anything is wrong, no page is written, and the one that I had is left as it was.
