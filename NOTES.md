# Notes

## Open questions about the spec
- **What if the fallback has gone too, or doesn't answer?** The spec only says that nobody is left waiting without someone responsible. The call ends, and the caller is told why.
- **Is it private whom you consulted, or only what was said?** Both are taken to be. Neither a held caller's notices nor their copy of the history show a consultation.
- **Should that privacy outlast the caller's part in the call?** It does in their history, but a parked call is public. If a caller hangs up during a consultation and the holder then parks the colleague, `LOT` shows everyone, that caller too, the colleague's name under the same call's number. Hiding it would need a new number for what's left of the call, or a spot that one person can't pick up.
- **Does hanging up during a consultation hand the caller over, as on some desk phones?** It doesn't, since the colleague may have said no. Whoever was on hold rings back.
- **After a swap, should the colleague on hold go to the fallback if the holder disconnects?** They're told that the call has ended, and only the caller rings the fallback. Sending both would need a second call, and connecting them would be a handover that nobody agreed to.
- **How much of a call's history may someone read who was only rung for it, or has left it?** All of it but other people's consultations, so a colleague who rejected a call can see who took it afterward. It could show just the stages that they had a part in.
- **How long should the history be kept?** Forever, with no quota. One extension at its full pace can add about 150 MB a day.

## What must always hold
1. While I'm on hold, I receive nothing of the private consultation.
2. A line that I send goes to exactly the people I was connected to when it was accepted, once each and in order.
3. Whoever hangs up or disconnects, I'm never left waiting without someone responsible for me. If there's nobody, I'm told that the call has ended.
4. A call that I park, or send to someone who doesn't answer, comes back to me. If I've gone, it goes to the fallback.
5. I'm on one call at a time, and nobody but me can put me on one.
6. A call's history says who was connected to whom, in order, and only people who had a part in the call can read it.

## Other rules
- A direct call that isn't answered just ends. Only a caller who was held, transferred or parked goes to the fallback.
- A returning call rings its sender, and then the fallback if they don't take it. The fallback doesn't stand in for itself or for its own call.
- Someone who signs out has gone for the calls that they had, even if they sign in again before those return.
- A second sign-in replaces the first, which leaves its calls as if it had disconnected. The old connection is closed once it has been sent what it's owed.
- When whoever parked a call goes, the fallback keeps it for the rest of its time. With no fallback, it ends at once.
- A parked call can't be picked up once it has begun to ring back.
- A hold has no time limit.
- If a colleague leaves or doesn't answer, the caller stays on hold until the holder resumes.
- If a holder disconnects during a consultation, the colleague is let go and the caller rings the fallback, even after a swap.
- If the caller hangs up during a consultation, the holder and the colleague keep the call.
- A call of three can't be held, parked or transferred. When one leaves, the other two have an ordinary call.
- The sender of a transfer or a parked call can't hang up on it.
- A line can't be empty, or hold a tab, any other control character, or a mark that changes the direction of text.
- A line is refused for everyone while one of its listeners has 64 KB waiting. A reader with 1 MB of notices waiting, or who reads nothing for a minute while data waits, is disconnected.
- Lines and notices wait while your own `CALLS` or `HISTORY` is answered. That takes up to 2 seconds for the disk, and then as long as the list takes to send.
- A line that was accepted is lost if its listener's connection breaks before they read it. Lines are never saved.
- An extension may dial, hold, consult, swap, transfer or park 600 times a minute, and tries that are refused count too. No other command has such a limit.
- Anyone who was in a call or was rung for it can read its history. For a caller who left during a consultation, it ends there.
- A consultation is hidden from its caller while they're on hold, and afterward in their history. Besides `LOT`, that stops in these places:
  - A caller who is merged with the colleague, handed over to them, or later rung into the same call, sees who they are.
  - After a swap, a caller can tell that someone is on hold, but not who. They can't hold, consult, transfer or park, and they go to the fallback if the holder disconnects.
  - Once the caller has left, what remains is an ordinary call, which anyone else who had a part in it can read.
  - While the disk is failing, `ERR history_down` shows that some call has changed, though not which.
- The caller isn't hidden from the colleague, who can read their name in `CALLS` and `HISTORY`.
- History is kept forever. It's saved just after it happens, so a crash can lose the last moments, and the number of a call that had nothing saved can be used again.
- Calls go on while the disk is failing. `CALLS` and `HISTORY` then list what's saved and end in `ERR history_down`. With 100,000 entries unsaved, the six commands that have a limit are refused too.
- A restart ends every call.
