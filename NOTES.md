# Notes

## Open questions about the spec
- **Is a disk that's slow, but saves everything within 2 seconds, failing?** It counts as sound, so `CALLS` and `HISTORY` stay complete. In a busy office, each of a phone's requests can then wait for a save of its own, and the phone's next command waits for them all.

## What must always hold
1. While I'm on hold, I receive nothing of the private consultation.
2. A line that I send goes to exactly the people I was connected to when it was accepted, once each and in order.
3. Whoever hangs up or disconnects, I'm never left waiting without someone responsible for me. If there's nobody, I'm told that the call has ended.
4. A call that I park, or send to someone who doesn't answer, comes back to me. If I've gone, it goes to the fallback.
5. I'm on one call at a time, and nobody but me can put me on one.
6. A call's history says who was connected to whom, in order, and only people who had a part in the call can read it.
7. Nobody is rung through from the queue ahead of an earlier caller who's ringing nobody, and no such caller waits while an attendant is free.
8. While an attendant other than me is signed in, and I'm a held, parked, transferred or queued caller, someone is responsible for me, and only the queue time or a stop cuts me off.
9. Without attendants, nothing is queued, and the queue changes no other command.
10. `WHO` lists each signed-in extension once, in order of name.
11. Asking `WHO` changes no call, and nobody else is told of it.
12. The fallback's second sign-in never cuts off anyone else who's a held, parked or transferred caller.
13. While I'm on hold as a caller, my `WHO` depends only on who is signed in.
14. A stop gives nobody a part in a call.

## Other rules
- A direct call that isn't answered just ends. Only a caller who was held, transferred or parked goes to the fallback.
- A returning call rings its sender, and then the fallback if they don't take it. The fallback doesn't stand in for its own call, or for itself except at a second sign-in.
- If the fallback has gone too, or doesn't answer, and the queue can't take the caller, the call ends and the caller is told why.
- Someone who signs out has gone for the calls that they had, even if they sign in again before those return.
- A second sign-in replaces the first, which leaves its calls as if it had disconnected. The second counts as already there only as the fallback or an attendant. The old connection is closed once it has been sent what it's owed.
- When the fallback signs in a second time, a transfer that was ringing her and whose sender has gone rings her as `returned=transfer`. A caller who was already ringing her is told nothing of the new ring, and the history shows none. All her rings begin together, in the order of her notices.
- When whoever parked a call goes, the fallback keeps it for the rest of its time. With no fallback, it joins the queue at once, or else ends.
- A parked call can't be picked up once it has begun to ring back.
- A hold has no time limit.
- If a colleague leaves or doesn't answer, the caller stays on hold until the holder resumes.
- Hanging up during a consultation doesn't hand the caller over. Whoever was on hold rings back.
- If a holder disconnects during a consultation, the colleague is let go and the caller rings the fallback. That goes for a colleague who's on hold after a swap too: they're told that the call has ended, and go to neither the fallback nor the queue.
- If the caller hangs up during a consultation, the holder and the colleague keep the call.
- A call of three can't be held, parked or transferred. When one leaves, the other two have an ordinary call.
- The sender of a transfer or a parked call can't hang up on it.
- A line can't be empty, or hold a tab, any other control character, or a mark that changes the direction of text.
- A line is refused for everyone while one of its listeners has 64 KB waiting. A reader with 1 MB of notices waiting, or who reads nothing for a minute while data waits, is disconnected.
- Lines and notices wait while your own `CALLS` or `HISTORY` is answered. That takes up to 2 seconds for the disk, and then as long as the list takes to send.
- The `CALLS` and `HISTORY` requests that a phone sends at once wait 2 seconds in all for a failing disk, even with other commands between them. A line was sent at once with the one before if it arrived before that one's reply went out. A wait counts if it runs out or a save fails during it, so on a sound disk each request includes all that happened before it.
- A line that was accepted is lost if its listener's connection breaks before they read it. Lines are never saved.
- An extension may dial, call the operator, hold, consult, swap, transfer, park or send `READY` 600 times a minute in all, and tries that are refused count too. No other command has such a limit. A refused `READY` leaves a rest to run its course.
- A restart forgets how many commands and sign-ins each extension has used.
- Anyone who was in a call, kept it or was rung for it can read all of its history but other people's consultations, even what happened after they left. For a caller who left during a consultation, it ends there.
- Whom you consulted is as private as what was said. A consultation is hidden from its caller while they're on hold, and afterward in their history. That stops in these places:
  - A parked or queued call is public. If the caller hangs up and the colleague is then parked or queued, `LOT` or `QUEUE` shows everyone, that caller too, the colleague's name under the same call's number.
  - The queue doesn't ring an attendant who's in a consultation or has just missed its ring, so someone who follows a queued call may tell that they aren't free, though not why.
  - A caller who is merged with the colleague, handed over to them, or later rung into the same call, sees who they are.
  - After a swap, a caller can tell that someone is on hold, but not who. They can't hold, consult, transfer or park, and they go to the fallback if the holder disconnects.
  - Once the caller has left, what remains is an ordinary call, which anyone else who had a part in it can read, and which counts in `WHO` for everyone. The hiding ends when the caller leaves, so one who hangs up and asks `WHO` sees the holder and the colleague both `busy`, and may guess who was consulted.
  - While the disk is failing, `ERR history_down` shows that some call has changed, though not which.
- The caller isn't hidden from the colleague, who can read their name in `CALLS` and `HISTORY`.
- History is kept forever, with no quota. It's saved just after it happens, so a crash can lose the last moments, and the number of a call that had nothing saved can be used again.
- Calls go on while the disk is failing. `CALLS` and `HISTORY` then list what's saved and end in `ERR history_down`. With 100,000 entries unsaved, the eight commands that have a limit are refused too.
- A restart ends every call. At a stop, each ends where it stands: its people get `ENDED call gone`, and its history gains only `ended gone`.
- Commands that had arrived by a stop are still answered, but find no call. `DIAL` and `OPERATOR` get `ERR away`.
- Calls that join the queue at a sign-out do so in the order of that person's `STATUS`. Those that join by ringing out at the same instant do so in the order of their numbers.
- If a keeper goes while the call is ringing another attendant, the ring goes on, and the caller isn't told of the new keeper until it fails.
- A keeper who signs in a second time stays the keeper only if she's the first listed who's signed in. If she does, a caller who wasn't ringing her is told nothing.
- If a call's last ring is cut short after the queue time, it ends with `no_answer` for everyone, even an attendant who rejected it. It's `gone` only if no attendant is left.
- An attendant who only holds, keeps or is transferring calls is free for the queue.
- No ring begins once a call's queue time is up. A call that joins again has a new place and a new queue time.
- `WHO` calls an extension `busy` if its line is in use, or else `ringing` if a call is ringing it, or else `free`. Calls that it only holds, keeps or is transferring don't count, and nor does a rest. A colleague on hold after a swap is `busy`.
- If the caller leaves after a swap, the colleague becomes an ordinary held caller, whose `WHO` is `hidden` from then on.
