# Reviews

## 2027-01-07, at 256848f
One bug, in the limits. I saw no line go to the wrong person, no stranded caller and no panic.

### What I tried
All of it was through the built server, over TCP.
- **Input:** lines at and past 4,096 bytes, split at their endings, a line cut off by a close, odd arguments, and about 18,000 code points in `SAY`.
- **Delivery:** `QUIT`, a second sign-in and a shutdown, each during a stream of lines and with a stalled reader. Every accepted line arrived, in order. A reader who stayed stalled was dropped after a minute.
- **Many at once:** eight phones sending random commands and reconnecting for 50 seconds, with every history read after a restart. Then 4,000 queued callers, whose keeper quit in 0.03 s. The pace held at 600 in any minute.
- **The disk:** a kill, two servers on one folder, the folder deleted while in use, and each file cut short, emptied, removed or changed by a byte. The server either refused to start, said `history_down` or kept every call. After writes had failed for 100 seconds, it saved everything.

### Bug: an attendant who keeps signing in adds history without limit
- **Input:** With `--attendants desk`, Ann sends `OPERATOR`. Desk sends `READY` until she gets `ERR slow_down`. Then, for five seconds, she opens one connection after another and sends only `HELLO`. Two clients that share her token and reconnect when replaced would do the same.
- **Right answer:** What one extension can add to the history is bounded by something like its 600 a minute. The ticket limits `READY` because an attendant could flood the history by restarting the queue's ring, and history is kept forever.
- **What it did:** It accepted all 30,961 sign-ins, and each restarted the ring. Ann was sent 61,922 notices, and `HISTORY 1` had 61,924 events. That's 3.7 MB on disk, or about 2.6 GB an hour at that rate, for as long as anyone is queued.

### Gaps for the owner to decide
README.md or NOTES.md names each of these, and I saw each happen.
1. **A held caller can watch a consultation that's made as a second call.** Desk holds Ann and sends `DIAL bob`. Ann's `WHO` shows Bob `ringing`, and then Desk and Bob `busy`. She also sees it when Desk uses `CONSULT` for some other caller. Only a `CONSULT` in her own call is hidden.
2. **A held attendant can work out who is being consulted.** With `--attendants ann,cy`, Bob holds Ann and consults Cy, and Eve sends `OPERATOR`. Ann keeps Eve's call, and its `HISTORY` has no `offering eve to=cy`, as it does in a plain hold. NOTES.md says that she can't tell why. But her `WHO` now calls Cy `free`, which rules out another call, and leaves only a rest or her own consultation.
3. **A caller can find out by hanging up.** Bob consults Cy, and Ann hangs up. Her `WHO` shows just Bob and Cy `busy`. If Bob then parks Cy, her `LOT` shows `SPOT 1 cy keeper=bob`, under her own call's number.
4. **A held caller's `WHO` isn't the ticket's.** In a plain hold, an attendant whom the queue is ringing is `free`. After a swap, so is the colleague on hold.
5. **A second sign-in can cut off a parked caller.** With no attendants, Desk, who is the fallback, parks Ann and signs in again. Ann gets `ENDED 1 gone`, though Desk is signed in.
6. **A colleague on hold after a swap is dropped if the holder disconnects.** They get `ENDED 1 gone`, though the fallback and an attendant are signed in.
7. **A stop while the disk is failing loses all that's unsaved,** and not just the last moments. Fifty finished calls were lost, with exit code 1, and their numbers were used again.
