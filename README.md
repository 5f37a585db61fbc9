# Hold, Transfer and Park
A switchboard for an office's text calls, over TCP. Extensions call each other, hold, consult, swap, merge, transfer and park. A call that nobody takes returns to whoever sent it, or else to a fallback extension, or else joins a queue for the attendants. Each call leaves a history on disk.

## Running it
    stet build
    export TOKENS=ann:ann-0123456789abcdef,bob:bob-0123456789abcdef,desk:desk-0123456789abcdef
    tmp/main --listen 127.0.0.1:7000 --fallback desk

| Setting | Meaning |
|-|-|
| `TOKENS` | Each extension's name and secret. A name is 1 to 32 of `a-z 0-9 - _`. Make each real token from 16 random bytes, written with no spaces. |
| `--fallback NAME` | Who gets a returning call if its sender has gone or doesn't answer |
| `--attendants desk,eve` | Who answers the queue, which may include the fallback. Each has to be in `TOKENS`, and listed once. Without it, nothing is queued. |
| `--ring-time 30s` | How long a phone rings, from 1s to 24h |
| `--park-time 2m` | How long a call stays parked before it returns, from 1s to 24h |
| `--queue-time 10m` | How long a call stays in the queue before it ends, from 1s to 24h |
| `DATA` | The folder for the history, which is `data` by default. |

SIGTERM or Ctrl-C stops the server, which ends every call and saves the history. Its exit code says how it ended.

| Exit code | Meaning |
|-|-|
| 0 | It was stopped, and all of the history is saved. |
| 1 | It couldn't listen, it couldn't save the history as it stopped, or something else failed. |
| 2 | A setting is missing or wrong, or `DATA` holds history that this build can't read. |
| 3 | Another server is using `DATA`. |
| 4 | The history in `DATA` is damaged. |
| 101 | It panicked, which is a bug. |
| 102 | It ran out of memory. |
| 143 | The stop interrupted a write to the disk. |

There's no TLS, so listen on a trusted network or behind a tunnel. Any line-based client will do, such as `nc 127.0.0.1 7000`. Here Ann calls the desk, which asks Bob and then puts her through:

    ann>  HELLO ann-0123456789abcdef
    bob>  HELLO bob-0123456789abcdef
    desk> HELLO desk-0123456789abcdef
    ann>  DIAL desk
    desk> ANSWER
    desk> CONSULT bob
    bob>  ANSWER
    desk> SAY Will you take Ann?
    desk> HANDOVER
    bob>  SAY Hello, Ann.

Ann receives this, and nothing of the consultation:

    OK ann
    CALLING 1 desk
    OK
    CONNECTED 1 desk
    HELD 1 desk
    CONNECTED 1 bob
    SAID 1 bob Hello, Ann.

## The protocol
A line is UTF-8, and ends in LF or CR LF. Yours can have up to 4,096 bytes, and a `SAID` notice is longer by its call's number and its speaker. The first has to be `HELLO token`, within 30 seconds. After that, each command gets `OK` or `ERR reason`, following any notices that it caused. A refused command changes no call, and ends no rest. `BYE reason` comes before the server closes a connection, and is the only reply to `QUIT`.

You're on one call at a time. Calls that you hold, have parked, keep in the queue or are being rung for don't take up your line, so you can hold one caller and answer the next.

| Command | What it does |
|-|-|
| `DIAL name` | Rings an extension, even one that's on a call |
| `OPERATOR` | Starts a call in the queue, if an attendant other than you is signed in |
| `ANSWER [call]`, `REJECT [call]` | Takes or turns down a ringing call, by default the one that has been ringing you the longest |
| `SAY text` | Sends a line to everyone you're connected to. It's never saved. |
| `PRIVATE name text` | The same, but it's refused unless only that person would get it. Use it if a swap, a merge or a handover might cross your line. |
| `HANGUP [call]` | Leaves the call. If you have someone on hold in it, they ring you back. |
| `HOLD [call]`, `RESUME [call]` | Puts the other person on hold, and takes them off it |
| `CONSULT name [call]` | Holds the caller, and rings a colleague |
| `SWAP [call]` | Switches between the caller and the colleague |
| `CANCEL [call]` | Lets the colleague go, and returns to the caller |
| `MERGE [call]` | Connects all three |
| `HANDOVER [call]` | Connects the caller to the colleague, and leaves. If the colleague is still being rung, it's a `TRANSFER`. |
| `TRANSFER name [call]` | Sends the caller on without consulting. If that fails, they ring you back. |
| `PARK [call]`, `PICKUP call` | Leaves the caller for anyone to pick up. If nobody does, they ring you back. |
| `LOT` | Lists the parked calls, as `SPOT call caller keeper=name` |
| `QUEUE` | Lists the queued calls in order, ringing or not, as `PLACE n call caller` |
| `READY` | Ends your rest from the queue's rings, if you're resting |
| `WHO` | Lists who is signed in, in order of name, as `HERE name busy`, `ringing`, `free` or `hidden` |
| `STATUS` | Repeats where you stand in each of your calls |
| `CALLS [before]` | Lists your last 100 calls, or those before that number, as `CALL call time name` |
| `HISTORY call` | Lists one of your calls' stages, as in `EVENT time connected ann bob`. It ends with `INTERRUPTED` if the server crashed before it saved the call's end. |
| `QUIT` | Signs out, as closing the connection does |

Without a number, a command is about the call that you were last on. If you aren't holding that one, `RESUME` takes the first that you are.

Notices can arrive at any time. Each but the last three replaces the one before it for that call.

| Notice | Meaning |
|-|-|
| `CALLING call name [holding=name]` | You're ringing them |
| `RING call name` | They're ringing you. It may add `for=consultation`, `for=transfer [by=name]`, `for=queue`, or `returned=` and `hold`, `transfer` or `park`. |
| `CONNECTED call name… [holding=name]` | These people get your lines, and you get theirs |
| `HELD call name`, `PARKED call name`, `WAITING call name` | You're on hold, parked or ringing through, and this person is responsible for you |
| `HOLDING call name`, `KEEPING call name`, `TRANSFERRING call name to=name` | You have this person on hold, parked or on their way |
| `QUEUED call name`, `QUEUING call name` | You're in the queue and this person keeps your call, or you keep theirs |
| `UNANSWERED call name why` | The person whom you consulted or transferred to didn't come |
| `SAID call name text` | A line from someone you're connected to |
| `ENDED call why` | You have no more part in the call: `hung_up`, `gone`, `rejected`, `no_answer`, `answered`, `transferred` or `picked_up` |

Eight commands are limited: `DIAL`, `OPERATOR`, `HOLD`, `CONSULT`, `SWAP`, `TRANSFER`, `PARK` and `READY`. An extension may send 600 of them in all in any minute.

### Why a command is refused
| After `ERR` | Meaning |
|-|-|
| `unknown_command` | The line's first word isn't a command. |
| `bad_arguments` | A name or a number is missing, malformed or extra, or the line isn't UTF-8. What you say can't be empty, or hold a tab, any other control character, or a mark that changes the direction of text. |
| `too_long` | The line has more than 4,096 bytes. |
| `no_call` | There's no such call, or you have no part in it. |
| `not_now` | You can't do that to the call as it stands. |
| `same_call` | The person whom you named is you, or is already in the call. |
| `away` | The person whom you named isn't signed in, or for `OPERATOR`, no attendant but you is. `DIAL` and `OPERATOR` also get this while the server is stopping. |
| `line_in_use` | You're on another call. |
| `not_connected` | Nobody would receive your line. |
| `not_private` | Someone other than the person whom you named would receive your line. |
| `backlog` | One of your listeners has 64 KB waiting to be sent, or is being disconnected, so nobody gets the line. |
| `history_down` | The disk is failing. `CALLS` and `HISTORY` first list what's saved. With 100,000 entries of history unsaved, the eight limited commands get this too. |
| `slow_down` | You've used up your 600 limited commands for the minute. |
| `signed_out` | Another connection has signed in as your extension. You'll normally get `BYE replaced` instead. |

### Why a connection is closed
| After `BYE` | Meaning |
|-|-|
| `quit` | You sent `QUIT`. |
| `replaced` | Another connection has signed in as your extension. |
| `shutdown` | The server is stopping. |
| `too_slow` | You had more than 1 MB of notices waiting to be sent. |
| `hello_first` | Your first line wasn't `HELLO token`. |
| `too_long` | Your first line had more than 4,096 bytes. |
| `idle` | You didn't sign in within 30 seconds. |
| `bad_token` | The token isn't in `TOKENS`. |
| `try_later` | Your address has tried too many wrong tokens. This never happens to a local or private address, or to a token of 16 bytes or more. |
| `slow_down` | Your extension has already signed in 60 times in the last minute. |
| `full` | The server has no room for your connection. |

There's no `BYE` if the server crashes, if your command makes it panic, if your first line looks like HTTP or TLS, or if you read too slowly for it to send you anything. NOTES.md gives that last limit.

### Signing in again
A second sign-in replaces the first, which leaves its calls as if it had disconnected. But the fallback's second sign-in counts as the fallback, already there, and comes before the queue. A caller whom she held rings her back, and one whom she parked stays parked with her for the rest of its time. A held, parked or transferred caller who was ringing her, and has no other sender to go back to, rings her again for a whole ring time. She gets these notices after her `OK`.

An extension may sign in 60 times in any minute, however its earlier connections ended. One more gets only `BYE slow_down`, and changes nothing: an earlier connection stays, with its calls. Only accepted sign-ins count, and they're apart from the 600 commands.

### Who is free
In `WHO`, an extension is `busy` if its line is in use: they're talking, ringing someone, on hold or otherwise waiting as a caller. It's `ringing` if its line is unused and a call is ringing it, and otherwise it's `free`, even during an attendant's rest. The word is only advice, and a busy extension can still be rung.

A caller who's on hold, or has been swapped back to while a colleague is on hold, gets the word `hidden` on every line, her own too, so that `WHO` can't give a consultation away. Everyone else gets the true words, including a parked caller, and a colleague on hold after a swap.

### The queue
A call joins at the back, by `OPERATOR` or when it was held, transferred or parked and no fallback takes it. Its keeper is the first listed attendant who's signed in and isn't the caller. When the keeper goes, another is chosen the same way, and with nobody left the call ends with `gone`. A second sign-in counts as already there, so a lone attendant who reconnects keeps her queued callers, and gets a `QUEUING` for each after her `OK`. The caller can only hang up, and the keeper can't act on the call unless it rings them.

The earliest call that's ringing nobody rings the free attendant whom the queue rang longest ago. Those it hasn't rung since they signed in come first, in listed order. You're free if your line is unused, nothing is ringing you and you aren't resting. You rest for one ring time after you reject any ring or let one ring out, or until you send `READY` or sign in again.

If a ring fails, the caller keeps their place. One queue time after joining, the call ends with `no_answer`, though a ring that's under way runs its course first. The history shows `queued caller keeper=name` and `offering caller to=name keeper=name`.

## What's proved
The proofs are about the board, which holds the calls in progress, and about the history's wording. They start once a command or a sign-in has been parsed and has passed its limit for the minute. They end where a line is handed to an outbox, which holds what a phone has yet to be sent. They don't rule out a panic. A command that panics has no effect except to disconnect its sender, and a panic in a timeout stops the server.

Below, the history is "full" when 100,000 entries are waiting for the disk.

**What a call does** (moves.stet, promises.stet, `Board.act`, `Board.carry_out`, `Board.impose` and `Board.stop`)
- The tables in moves.stet say who may do what to a call, and where each command, sign-out, second sign-in and timeout takes it. Calls follow those tables, except that a call whose queue time is up ends instead of waiting in the queue again, and that a stop ends them all.
- An allowed command that names its call is carried out, unless the person whom it invites is away, your line is in use or the history is full. It changes no other call, though the queue may then move on.
- An accepted `DIAL` rings the person that it names in a new call, and changes no other. When it's accepted is only tested.
- `OPERATOR` queues a new call. It's accepted just when your line is unused, another attendant is signed in, the history isn't full and the server isn't stopping.
- Once the colleague has answered, a handover connects them to the caller, on either side of a swap.
- No command but `HANGUP`, `REJECT` or `QUIT` can drop a caller. Two people who are connected stay so until one of them acts or goes, or the server stops.
- You're on one call at a time, and only your own command can put you on one. Everyone in a call is signed in, so whoever signs out leaves all of theirs.
- A stop takes every call straight to its end, as `gone`, and there's never another call after it. That nothing moves a call between the signal and that stop is only tested.

**Lines** (`Board.say`, `Board.relay`, `Board.tell` and the top of main.stet)
- An accepted line is handed, once and with its call, speaker and text, to the outbox of each person who is connected to the speaker, and to no other. A refused line is handed to nobody.
- While you're connected to someone, your line is accepted just when no listener is behind or being disconnected, and a `PRIVATE` line would reach only the person that it names. If you're connected to nobody, it reaches nobody, but that you get an `ERR` for it is only tested.
- Someone who is on hold, parked, queued or being transferred is never among a line's listeners.
- Nothing else is put in an outbox but a goodbye, that person's own notice of a change, or at a sign-in their own view of a call.

**A held caller** (promises.stet and history_proofs.stet)
- While you stay on hold, the call sends you no notice, `STATUS` shows only your holder, and the call gives the same refusal to every action of yours but hanging up.
- Only your holder can connect you straight from a hold. Nobody is ever connected by a hang-up, a sign-out or a timeout.
- The call's `EVENT` lines read as if there had been no consultation behind your back, even if you left during one.
- This doesn't prove that you can never find out who was consulted. `LOT`, the queue, and `WHO` once you've left can give it away, in the cases that NOTES.md lists.

**Nobody is stranded** (promises.stet)
- Whoever is waiting has someone else in the call who is responsible for them. Whoever is dropped from a call is due an `ENDED` notice.
- A held, parked, transferred or queued caller isn't cut off in either of these cases, unless the server stops. Neither covers a colleague who's on hold after a swap.
  - An attendant other than the caller stays signed in, and the call's queue time isn't up.
  - The call isn't in the queue, and the fallback is signed in and is neither the caller nor the one being waited for.
- After the fallback's second sign-in, everyone else who was a held, parked or transferred caller outside the queue still is one, and hasn't been queued. How long they then ring or stay parked is only tested.
- A failed transfer or an expired park rings its sender. If the sender has signed out, it rings the fallback, as long as the fallback is signed in and isn't the caller or the one who didn't answer.
- Every wait but a hold has a deadline, and none times out before it. Within three timeouts, such a wait is over or has joined the queue.

**The queue** (board_queue.stet, promises.stet, `Board.impose` and `Board.move_call`)
- A call joins at the back, and keeps its place and its deadline until it leaves.
- The queue only rings a free attendant, and only for the earliest call that's ringing nobody.
- No sign-in, sign-out, timeout or change to a call leaves a queued call ringing nobody while an attendant is free. Nor does an accepted `READY`. When a rest begins and ends is only tested.
- A queued caller can only hang up, whoever is rung can only answer or reject, and nobody else can do anything to the call.
- Attendants make no difference to where a call outside the queue goes, except that its caller may be queued where it would have ended.

**Who is free** (board_who.stet and `Board.end_rest`)
- `WHO` is answered for anyone who's signed in, and lists each signed-in extension once, in order of name, with the word that "Who is free" gives it above. It only reads the board.
- While you're on hold as a caller, or have been swapped back to, your `WHO` depends only on who is signed in.
- `READY` is accepted from anyone who's signed in, just when the history isn't full. One that's refused changes nothing.

**The history** (history_proofs.stet and `Reader.read`)
- A `connected` line names everyone who is connected in its entry, and nobody else but whoever is on hold, after `holding=`.
- For the time that you had a part in a call, hiding a consultation never makes up a connection, or hides one that you were in. What you're shown of the time before you came or after you left is only tested. That includes hiding other people's consultations there.

## What's only tested
- That each notice that's due is sent, that timers are set to the right times and fire, and which call a command is about if it gives no number. Long random runs check the rules from what each phone is told, and check that lines are accepted and delivered, and default calls chosen, as its notices say.
- That the board loses no waiting call by some way around those rules. The random runs would show it on the phones.
- Which attendant keeps a call and which is rung, rests, that a call does end when its queue time is up, the order of calls from one sign-out, and `QUEUE`. Examples check each, and random runs check all but that order against a slow model.
- That each change gets its entry in the history, in order, and who may read it. The same runs compare every reader's latest line with the phones.
- That a held caller can't tell a consultation from a plain hold by anything at all that they're sent, including `CALLS`, `LOT`, `QUEUE` and `WHO`, where the caller, the holder and the colleague aren't attendants, and in two scripts where the holder or the colleague is. In one more, the holder asks with `DIAL`. That leaves out `WHO`'s words for other people once the caller has left the call. 45 scripts are each played on two servers, with times compared to the second. How long a reply takes isn't checked.
- How `WHO`'s lines are written. The random runs also check its words, for every asker, against the phones.
- The way through an outbox to a socket, which keeps lines in order, slow readers, commands that race, parsing, sign-in and the limits. That includes hearing while a line of your own is unfinished, or while your requests wait for the disk, and that requests sent at once wait 2 seconds in all for a failing one.
- Saving and fetching the history, the pages of `CALLS`, that the history survives crashes and disk faults, and that nothing said is saved.
- test/office.py runs 601 extensions who all ask `WHO` at once, a queue of 600, floods of `READY` and of sign-ins, 20,000 requests on a failing disk, a stop with 200 callers on hold and the longest lines through the built server.

One rule is checked at run time, at each save: the highest saved call number never goes down.

## The code
stage.stet has the rules for one call, and notice.stet what each person is told. board.stet applies them to the whole office, and queues lines in outbox.stet. Its part board_queue.stet chooses keepers and rings attendants, in the order that call_queue.stet keeps, and board_who.stet says who is free. None of those waits or does I/O. live.stet shares the board and runs its timers, talk.stet and protocol.stet serve a connection, and history.stet and archive.stet keep the history. terms.stet defines the words that the claims use.
