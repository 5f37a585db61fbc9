# Notes

## Open questions about the spec
- **What if the fallback has gone too, or doesn't answer?** The spec only says that nobody is left waiting without someone responsible. The call ends, and the caller is told why.
- **Is it private whom you consulted, or only what was said?** Both are taken to be. Neither a held caller's notices nor their copy of the history show a consultation.
- **Does hanging up during a consultation hand the caller over, as on some desk phones?** It doesn't, since the colleague may have said no. Whoever was on hold rings back.

## What must always hold
1. While I'm on hold, I receive nothing of the private consultation.
2. A line that I send goes to exactly the people I was connected to when it was accepted, once each and in order.
3. Whoever hangs up or disconnects, I'm never left waiting without someone responsible for me. If there's nobody, I'm told that the call has ended.
4. A call that I park, or send to someone who doesn't answer, comes back to me. If I've gone, it goes to the fallback.
5. I'm on one call at a time, and nobody but me can put me on one.
6. A call's history says who was connected to whom, in order, and only people who had a part in the call can read it.
