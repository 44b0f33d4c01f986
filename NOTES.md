# Notes

## Open questions
- **What about a member that Go can't name at the switch,** such as a private type of another
  package? The spec wants every omission reported, and also wants the proposed cases to leave nothing
  missing, but no such case compiles. It's reported, gets no placeholder, and the command says so.
- **Should a placeholder panic?** The spec doesn't say what's in one. An empty case would quiet the
  report while the member is still ignored, and can break a function's final `return`. So it panics.

## Rules that must always hold
1. If a member can reach a switch that has no case for it, I'm told.
2. I'm never asked for a case that I have: not under another constant's name, an alias or an
   interface that covers it.
3. An earlier check excuses a member only if that member really can't get past it.
4. A default branch excuses nothing unless my team's policy allows it there.
5. After the proposed cases are added, nothing that could be written is missing, no case is there
   twice, and the module still compiles.
6. My files change only when I ask, and then nothing that I wrote is lost.
