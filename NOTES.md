# Notes

## What must always hold
1. While I'm on hold, I receive nothing of the private consultation. If I'm the caller, my `WHO` depends only on who is signed in.
2. A line that I send goes to exactly the people I was connected to when it was accepted, once each and in order.
3. Whoever hangs up or disconnects, I'm never left waiting without someone responsible for me. If there's nobody, I'm told that the call has ended.
4. A call that I park, or send to someone who doesn't answer, comes back to me. If I've gone, it goes to the fallback.
5. I'm on one call at a time, and nobody but me can put me on one.
6. A call's history says who was connected to whom, in order, and only people who had a part in the call can read it.
7. Nobody is rung through from the queue ahead of an earlier caller who's ringing nobody, and no such caller waits while an attendant is free.
8. While an attendant other than me is signed in, and I'm a held, parked, transferred or queued caller, someone is responsible for me, and only the queue time or a stop cuts me off.
9. `WHO` lists each signed-in extension once, in order of name. Asking it changes no call, and nobody else is told.
10. The fallback's second sign-in never cuts off anyone else who's a held, parked or transferred caller.
11. A stop gives nobody a part in a call.

## Other rules
These are the ones that neither SPEC.md nor README.md gives.

### Calls that return
- A direct call that isn't answered just ends. Only a caller who was held, transferred or parked goes to the fallback.
- A returning call rings its sender, and then the fallback if they don't take it. The fallback doesn't stand in for her own call, or for herself except at a second sign-in. If neither she nor the queue takes a caller, the call ends and the caller is told why.
- Someone who signs out has gone for the calls that they had, even if they sign in again before those return.
- When whoever parked a call goes, the fallback keeps it for the rest of its time. With no fallback, it joins the queue at once, or else ends.
- A parked call can't be picked up once it has begun to ring back.
- The sender of a transfer or a parked call can't hang up on it.

### Holds and consultations
- A hold has no time limit. If a colleague leaves or doesn't answer, the caller stays on hold until the holder resumes.
- If a holder disconnects during a consultation, the caller rings the fallback, and the colleague is told that the call has ended. That goes for a colleague who's on hold after a swap too, even if the holder is the fallback and has only signed in again.
- If the caller hangs up during a consultation, the holder and the colleague keep the call. After a swap, the colleague becomes an ordinary held caller, whose `WHO` is `hidden` from then on.
- A call of three can't be held, parked or transferred, and nobody in it can consult. When one leaves, the other two have an ordinary call.

### The queue
- Calls that join at a sign-out do so in the order of that person's `STATUS`. Those that join by ringing out at the same instant do so in the order of their numbers. A call that joins again has a new place and a new queue time.
- If a keeper goes while the call is ringing another attendant, the ring goes on, and the caller isn't told of the new keeper until it fails.
- No ring begins once a call's queue time is up. If its last ring is cut short after that, it ends with `no_answer` for everyone, even an attendant who rejected it. It's `gone` only if no attendant is left.

### A second sign-in
- The old connection is closed once it has been sent what it's owed. The new one counts as already there only in these two roles:
  - As the fallback, all her rings begin together, in the order of her notices. A transfer that was ringing her, and whose sender has gone, rings her as `returned=transfer`. A caller who was already ringing her is told nothing of the new ring, and the history shows none.
  - As a keeper, she stays one only if she's the first listed attendant who's signed in. If she does, a caller who wasn't ringing her is told nothing.

### Lines and limits
- A line that was accepted is lost if its listener's connection breaks before they read it.
- A phone is disconnected if data waits for it and the network reports no reading for a minute. The network reports reading in steps of up to about 360 KB, so a phone that's that far behind has to read about 6 KB a second to be safe. One that reads 300 bytes a second, with about 440 KB sent to it, is dropped after a minute, though it never stopped reading.
- A try that's refused counts toward the 600 commands a minute, unless it's refused with `slow_down` or can't be parsed.

### Who can find out what
- Anyone who was in a call, kept it or was rung for it can read all of its history but other people's consultations, even what happened after they left. For a caller who left during a consultation, it ends there.
- The caller isn't hidden from the colleague, who can read their name in `CALLS` and `HISTORY`.
- Whom you consulted is as private as what was said. A consultation is hidden from its caller while they're on hold, and afterward in their history. That stops in these places:
  - A parked or queued call is public. If the caller hangs up and the colleague is then parked or queued, `LOT` or `QUEUE` shows everyone, that caller too, the colleague's name under the same call's number.
  - The queue doesn't ring an attendant who's in a consultation or has just missed its ring, so someone who follows a queued call may tell that they aren't free, though not why.
  - A caller who is merged with the colleague, handed over to them, or later rung into the same call, sees who they are.
  - After a swap, a caller can tell that someone is on hold, but not who. They can't hold, consult, transfer or park, and they go to the fallback if the holder disconnects.
  - Once the caller has left, what remains is an ordinary call, which anyone else who had a part in it can read, and which counts in `WHO` for everyone. So a caller who hangs up and asks `WHO` sees the holder and the colleague both `busy`, and may guess who was consulted.
  - While the disk is failing, `ERR history_down` shows that some call has changed, though not which.

### The disk
- History is kept forever, with no quota. It's saved just after it happens, so a crash can lose the last moments, and a crash or a stop while the disk is failing loses all that's unsaved. The number of a call that had nothing saved can be used again.
- Calls go on while the disk is failing, but `CALLS` and `HISTORY` wait up to 2 seconds for what has happened so far to be saved.
  - The asker's own lines and notices wait meanwhile, and then for as long as the list takes to send.
  - The requests that a phone sends at once share those 2 seconds, even with other commands between them. A line was sent at once with the one before if it arrived before that one's reply went out.
  - A wait uses up the 2 seconds only if it runs out or a save fails during it. So a slow disk that saves everything within 2 seconds is sound: each request includes all that happened before it, and the phone's next command waits for them all.

### Stopping
- A stop ends every call where it stands: its people get `ENDED call gone`, and its history gains only `ended gone`. Commands that had already arrived are still answered, but find no call. A restart, even after a crash, begins with no calls, and forgets how many commands and sign-ins each extension has used.
