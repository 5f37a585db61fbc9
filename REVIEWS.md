# Reviews

## 2027-01-07, at 256848f
One bug, in the limits. I saw no line go to the wrong person, no stranded caller and no panic.

### What I tried
All of it was through the built server, over TCP.
- **Input:** lines at and past 4,096 bytes, split at their endings, a line cut off by a close, odd arguments, and about 18,000 code points in `SAY`.
- **Delivery:** `QUIT`, a second sign-in and a shutdown, each during a stream of lines and with a stalled reader. Every accepted line arrived, in order. A reader who stayed stalled was dropped after a minute.
- **Many at once:** eight phones sending random commands and reconnecting for 50 seconds, with every history read after a restart. Then 4,000 queued callers, whose keeper quit in 0.03 s. The pace held at 600 in any minute.
- **The disk:** a kill, two servers on one folder, the folder deleted while in use, and each file cut short, emptied, removed or changed by a byte. The server either refused to start, said `history_down` or kept every call. After writes had failed for 100 seconds, it saved everything.

### Bug: an attendant who keeps signing in adds history without limit
- **Input:** With `--attendants desk`, Ann sends `OPERATOR`. Desk sends `READY` until she gets `ERR slow_down`. Then, for five seconds, she opens one connection after another and sends only `HELLO`. Two clients that share her token and reconnect when replaced would do the same.
- **Right answer:** What one extension can add to the history is bounded by something like its 600 a minute. The ticket limits `READY` because an attendant could flood the history by restarting the queue's ring, and history is kept forever.
- **What it did:** It accepted all 30,961 sign-ins, and each restarted the ring. Ann was sent 61,922 notices, and `HISTORY 1` had 61,924 events. That's 3.7 MB on disk, or about 2.6 GB an hour at that rate, for as long as anyone is queued.

### Gaps for the owner to decide
README.md or NOTES.md names each of these, and I saw each happen.
1. **A held caller can watch a consultation that's made as a second call.** Desk holds Ann and sends `DIAL bob`. Ann's `WHO` shows Bob `ringing`, and then Desk and Bob `busy`. She also sees it when Desk uses `CONSULT` for some other caller. Only a `CONSULT` in her own call is hidden.
2. **A held attendant can work out who is being consulted.** With `--attendants ann,cy`, Bob holds Ann and consults Cy, and Eve sends `OPERATOR`. Ann keeps Eve's call, and its `HISTORY` has no `offering eve to=cy`, as it does in a plain hold. NOTES.md says that she can't tell why. But her `WHO` now calls Cy `free`, which rules out another call, and leaves only a rest or her own consultation.
3. **A caller can find out by hanging up.** Bob consults Cy, and Ann hangs up. Her `WHO` shows just Bob and Cy `busy`. If Bob then parks Cy, her `LOT` shows `SPOT 1 cy keeper=bob`, under her own call's number.
4. **A held caller's `WHO` isn't the ticket's.** In a plain hold, an attendant whom the queue is ringing is `free`. After a swap, so is the colleague on hold.
5. **A second sign-in can cut off a parked caller.** With no attendants, Desk, who is the fallback, parks Ann and signs in again. Ann gets `ENDED 1 gone`, though Desk is signed in.
6. **A colleague on hold after a swap is dropped if the holder disconnects.** They get `ENDED 1 gone`, though the fallback and an attendant are signed in.
7. **A stop while the disk is failing loses all that's unsaved,** and not just the last moments. Fifty finished calls were lost, with exit code 1, and their numbers were used again.

## 2027-01-07, at 4e8f322
A second look at the same code, where the review above didn't go. One more bug, which needs a failing disk. The bug and the gaps above are still open.

### What I tried
All of it was through the built server, over TCP. Nothing panicked.
- **Races and clocks:** `STATUS` crossing a hang-up or a handover, 750 times, was never stale. After the process was paused for five seconds, every overdue call moved on.
- **Restarts:** 13 stops or takeovers (`STET_TAKE_OVER`) with 60 pairs calling, and a stop with 2,000 queued for 100 attendants. Every call's end was saved, and no number was used again. History from a build before the queue read the same, also through a link.
- **Strangers:** 600 silent or wrong connections, with 256 files allowed, neither evicted a phone nor kept one out.
- **Input:** every code point in `SAY`, odd `TOKENS`, the largest call numbers, clients that shut their sending side, and the pages of `CALLS` for names that begin alike.
- **Load:** 300 holders using up their 600 at once, 20,000 sign-ins, 250,000 lines, and readers at 300 to 100,000 bytes a second.

### Bug: while the disk is failing, a phone that has asked for its histories can't answer, and the caller is cut off
- **Input:** Use `--fallback desk` and the default times. Bob dials Desk and hangs up, 20 times, and all of that is saved. Then make writes fail (I set the server's `RLIMIT_FSIZE` to 0). Ann dials Bob, who answers. Desk sends `HISTORY 1` to `HISTORY 20` at once, as a client that shows her recent calls would. Bob holds Ann and quits. Desk sends `ANSWER 21` as soon as she gets the `RING`.
- **Right answer:** Desk is connected to Ann within seconds, as she is at once on a sound disk. NOTES.md says that calls go on while the disk is failing. It allows 2 seconds for a request, but doesn't say that those add up and keep a phone from acting. All 20 histories were already on disk.
- **What it did:** Desk got `RING 21 ann returned=hold` at 2 s, and answered. At 30 s, both got `ENDED 21 no_answer`. Her `ANSWER` got `ERR no_call` at 40 s. With a whole page of `CALLS`, which is 100 histories, that took 200 s.

### More gaps for the owner to decide
README.md or NOTES.md names the rule behind each of these, and I saw each happen.
1. **A colleague's `SAY` can reach the caller when they expect the holder.** Cy gets `RING 1 bob for=consultation`, and Bob sends `HANDOVER` just before her `ANSWER 1` and `SAY not Ann again` arrive. Ann gets the line. Only `PRIVATE` guards against it, and naming the call doesn't.
2. **A `REJECT` without a number can cut off the wrong caller.** Cy is ringing Desk, and then Ann's held call returns to her. Cy hangs up just before Desk's `REJECT` arrives. With no attendants, Ann gets `ENDED 2 rejected`.
3. **A caller can flood a slow phone off the board,** since `SAY` has no pace. Desk holds Bob, and reads 300 bytes a second while Ann sends her 500 KB. Though she never stopped reading, she was disconnected at 61 s, and Bob got `ENDED 1 gone`. At 1,000 bytes a second she stayed, but her `HANGUP` took about 28 s to act.
4. **A sender who reconnects doesn't get her transfer back.** With no fallback or attendant signed in, Bob transfers Ann to Cy and signs in again. Cy rejects it, and Ann gets `ENDED 1 rejected`, though Bob is there and free.
5. **One ring gives lasting access to a call's history.** Cy rejects a consultation, and can still read that Ann was later put through to Dan, and when that ended. A shutdown can grant it too: Bob held Ann at the stop, Desk was rung for an instant, and after the restart she could read the whole call. That depended on the order in which they had signed in.
