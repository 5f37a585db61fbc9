# Hold, Transfer and Park
This is a switchboard for an office's text calls. Each person, or *extension*, connects to it over TCP, and can then do with lines of text what a receptionist does with a desk phone: call a colleague, put a caller on hold, consult someone in private, and merge, transfer or park the call.

A call that nobody takes returns to whoever sent it. If they've gone or don't answer, it rings the *fallback*, who is usually the front desk, and after that it can wait in a queue for the *attendants*. Each call leaves a history on disk of who was connected to whom, but not of what they said.

## Running it
These commands build the server, and start it with three extensions. Each extension signs in with its secret token.

    stet build
    export TOKENS=ann:ann-0123456789abcdef,bob:bob-0123456789abcdef,desk:desk-0123456789abcdef
    tmp/main --listen 127.0.0.1:7000 --fallback desk

The example below takes three connections, one each for Ann, Bob and the desk. Open three more terminals, and run a line-based client in each, such as `nc 127.0.0.1 7000`. Then type these lines in order, each in the terminal of the person before the `>`. You have 30 seconds to sign in after you connect, and 30 seconds to answer a ring. Ann calls the desk, which asks Bob and then puts her through:

    ann>  HELLO ann-0123456789abcdef
    bob>  HELLO bob-0123456789abcdef
    desk> HELLO desk-0123456789abcdef
    ann>  DIAL desk
    desk> ANSWER
    desk> CONSULT bob
    bob>  ANSWER
    desk> SAY Will you take Ann?
    desk> HANDOVER
    bob>  SAY Hello, Ann.

On a new server, Ann receives this, and nothing of the consultation:

    OK ann
    CALLING 1 desk
    OK
    CONNECTED 1 desk
    HELD 1 desk
    CONNECTED 1 bob
    SAID 1 bob Hello, Ann.

### Settings and exit codes
There's no TLS, so listen on a trusted network or behind a tunnel. `TOKENS` and `DATA` are environment variables. You have to give `TOKENS`, `--listen` and `--fallback`, and the times below are the defaults.

| Setting | Meaning |
|-|-|
| `TOKENS` | Each extension's name and secret. A name is 1 to 32 of `a-z 0-9 - _`. Make each real token from 16 random bytes, written with no spaces. |
| `--listen HOST:PORT` | Where extensions connect |
| `--fallback NAME` | Who gets a returning call if its sender has gone or doesn't answer |
| `--attendants desk,eve` | Who answers the queue, which may include the fallback. Each has to be in `TOKENS`, and listed once. Without it, nothing is queued. |
| `--ring-time 30s` | How long a phone rings, from 1s to 24h |
| `--park-time 2m` | How long a call stays parked before it returns, from 1s to 24h |
| `--queue-time 10m` | How long a call stays in the queue before it ends, from 1s to 24h |
| `DATA` | The folder for the history, which is `data` by default |

SIGTERM or Ctrl-C stops the server, which ends every call and saves the history. Its exit code says how it ended.

| Exit code | Meaning |
|-|-|
| 0 | It was stopped, and all of the history is saved. |
| 1 | It couldn't listen, it couldn't save the history as it stopped, or something else failed. |
| 2 | A setting is missing or wrong, or `DATA` holds history that this build can't read. |
| 3 | Another server is using `DATA`. |
| 4 | The history in `DATA` is damaged. |
| 101 | It panicked, which is a bug. |
| 102 | It ran out of memory. |
| 143 | The stop interrupted a write to the disk. |

## The protocol
A line is UTF-8, and ends in LF or CR LF. Yours can have up to 4,096 bytes, and a `SAID` notice is longer by its call's number and its speaker. The first has to be `HELLO token`, within 30 seconds. After that, each command gets `OK` or `ERR reason`, following any notices that it caused. A refused command changes no call, and ends no rest. `BYE reason` comes before the server closes a connection, and is the only reply to `QUIT`.

You're on one call at a time. Calls that you hold, have parked, keep in the queue or are being rung for don't take up your line, so you can hold one caller and answer the next.

| Command | What it does |
|-|-|
| `DIAL name` | Rings an extension, even one that's on a call |
| `OPERATOR` | Starts a call in the queue, if an attendant other than you is signed in |
| `ANSWER [call]`, `REJECT [call]` | Takes or turns down a ringing call, by default the one that has been ringing you the longest |
| `SAY text` | Sends a line to everyone you're connected to. It's never saved. |
| `PRIVATE name text` | The same, but it's refused unless only that person would get it. Use it if a swap, a merge or a handover might cross your line. |
| `HANGUP [call]` | Leaves the call. If you have someone on hold in it, they ring you back. |
| `HOLD [call]`, `RESUME [call]` | Puts the other person on hold, and takes them off it |
| `CONSULT name [call]` | Holds the caller, and rings a colleague |
| `SWAP [call]` | Switches between the caller and the colleague |
| `CANCEL [call]` | Lets the colleague go, and returns to the caller |
| `MERGE [call]` | Connects all three |
| `HANDOVER [call]` | Connects the caller to the colleague, and leaves. If the colleague is still being rung, it's a `TRANSFER`. |
| `TRANSFER name [call]` | Sends the caller on without consulting. If that fails, they ring you back. |
| `PARK [call]`, `PICKUP call` | Leaves the caller for anyone to pick up. If nobody does, they ring you back. |
| `LOT` | Lists the parked calls, as `SPOT call caller keeper=name` |
| `QUEUE` | Lists the queued calls in order, ringing or not, as `PLACE n call caller` |
| `READY` | Ends your rest from the queue's rings, if you're resting |
| `WHO` | Lists who is signed in, in order of name, as `HERE name busy`, `ringing`, `free` or `hidden` |
| `STATUS` | Repeats where you stand in each of your calls |
| `CALLS [before]` | Lists your last 100 calls, or those before that number, as `CALL call time name` |
| `HISTORY call` | Lists one of your calls' stages, as in `EVENT time connected ann bob`. It ends with `INTERRUPTED` if the server crashed before it saved the call's end. |
| `QUIT` | Signs out, as closing the connection does |

Without a number, a command is about the call that you were last on. If you aren't holding that one, `RESUME` takes the first that you are.

Notices can arrive at any time. Each but the last three replaces the one before it for that call.

| Notice | Meaning |
|-|-|
| `CALLING call name [holding=name]` | You're ringing them |
| `RING call name` | They're ringing you. It may add `for=consultation`, `for=transfer [by=name]`, `for=queue`, or `returned=` and `hold`, `transfer` or `park`. |
| `CONNECTED call name… [holding=name]` | These people get your lines, and you get theirs |
| `HELD call name`, `PARKED call name`, `WAITING call name` | You're on hold, parked or ringing through, and this person is responsible for you |
| `HOLDING call name`, `KEEPING call name`, `TRANSFERRING call name to=name` | You have this person on hold, parked or on their way |
| `QUEUED call name`, `QUEUING call name` | You're in the queue and this person keeps your call, or you keep theirs |
| `UNANSWERED call name why` | The person whom you consulted or transferred to didn't come |
| `SAID call name text` | A line from someone you're connected to |
| `ENDED call why` | You have no more part in the call: `hung_up`, `gone`, `rejected`, `no_answer`, `answered`, `transferred` or `picked_up` |

Eight commands are limited: `DIAL`, `OPERATOR`, `HOLD`, `CONSULT`, `SWAP`, `TRANSFER`, `PARK` and `READY`. An extension may send 600 of them in all in any minute.

### Why a command is refused
| After `ERR` | Meaning |
|-|-|
| `unknown_command` | The line's first word isn't a command. |
| `bad_arguments` | A name or a number is missing, malformed or extra, or the line isn't UTF-8. What you say can't be empty, or hold a tab, any other control character, or a mark that changes the direction of text. |
| `too_long` | The line has more than 4,096 bytes. |
| `no_call` | There's no such call, or you have no part in it. |
| `not_now` | You can't do that to the call as it stands. |
| `same_call` | The person whom you named is you, or is already in the call. |
| `away` | The person whom you named isn't signed in, or for `OPERATOR`, no attendant but you is. `DIAL` and `OPERATOR` also get this while the server is stopping. |
| `line_in_use` | You're on another call. |
| `not_connected` | Nobody would receive your line. |
| `not_private` | Someone other than the person whom you named would receive your line. |
| `backlog` | One of your listeners has 64 KB waiting to be sent, or is being disconnected, so nobody gets the line. |
| `history_down` | The disk is failing. `CALLS` and `HISTORY` first list what's saved. With 100,000 entries of history unsaved, the eight limited commands get this too. |
| `slow_down` | You've used up your 600 limited commands for the minute. |
| `signed_out` | Another connection has signed in as your extension. You'll normally get `BYE replaced` instead. |

### Why a connection is closed
| After `BYE` | Meaning |
|-|-|
| `quit` | You sent `QUIT`. |
| `replaced` | Another connection has signed in as your extension. |
| `shutdown` | The server is stopping. |
| `too_slow` | You had more than 1 MB of notices waiting to be sent. |
| `hello_first` | Your first line wasn't `HELLO token`. |
| `too_long` | Your first line had more than 4,096 bytes. |
| `idle` | You didn't sign in within 30 seconds. |
| `bad_token` | The token isn't in `TOKENS`. |
| `try_later` | Your address has tried too many wrong tokens. This never happens to a local or private address, or to a token of 16 bytes or more. |
| `slow_down` | Your extension has already signed in 60 times in the last minute. |
| `full` | The server has no room for your connection. |

There's no `BYE` if the server crashes, if your command makes it panic, if your first line looks like HTTP or TLS, or if you read too slowly for it to send you anything. NOTES.md gives that last limit.

### Signing in again
A second sign-in replaces the first, which leaves its calls as if it had disconnected. But the fallback's second sign-in counts as the fallback, already there, and comes before the queue. A caller whom she held rings her back, and one whom she parked stays parked with her for the rest of its time. A held, parked or transferred caller who was ringing her, and has no other sender to go back to, rings her again for a whole ring time. She gets these notices after her `OK`.

An extension may sign in 60 times in any minute, however its earlier connections ended. One more gets only `BYE slow_down`, and changes nothing: an earlier connection stays, with its calls. Only accepted sign-ins count, and they're apart from the 600 commands.

### Who is free
In `WHO`, an extension is `busy` if its line is in use: they're talking, ringing someone, on hold or otherwise waiting as a caller. It's `ringing` if its line is unused and a call is ringing it, and otherwise it's `free`, even during an attendant's rest. The word is only advice, and a busy extension can still be rung.

A caller who's on hold, or has been swapped back to while a colleague is on hold, gets the word `hidden` on every line, her own too, so that `WHO` can't give a consultation away. Everyone else gets the true words, including a parked caller, and a colleague on hold after a swap.

### The queue
A call joins at the back, by `OPERATOR` or when it was held, transferred or parked and no fallback takes it. Its keeper is the first listed attendant who's signed in and isn't the caller. When the keeper goes, another is chosen the same way, and with nobody left the call ends with `gone`. A second sign-in counts as already there, so a lone attendant who reconnects keeps her queued callers, and gets a `QUEUING` for each after her `OK`. The caller can only hang up, and the keeper can't act on the call unless it rings them.

The earliest call that's ringing nobody rings the free attendant whom the queue rang longest ago. Those it hasn't rung since they signed in come first, in listed order. You're free if your line is unused, nothing is ringing you and you aren't resting. You rest for one ring time after you reject any ring or let one ring out, or until you send `READY` or sign in again.

If a ring fails, the caller keeps their place. One queue time after joining, the call ends with `no_answer`, though a ring that's under way runs its course first. The history shows `queued caller keeper=name` and `offering caller to=name keeper=name`.

## What's proved and what's only tested
`stet prove` proves the rules of the switchboard itself, for every order of commands, sign-ins, sign-outs and timeouts. In short:
- A line goes to exactly the people who are connected to its speaker, so nobody on hold hears a consultation.
- Whoever is waiting has someone responsible for them.
- You're on one call at a time, and only you can put yourself on one.
- The queue rings the earliest caller first, and keeps nobody waiting while an attendant is free.

The proofs start once a command has been parsed and has passed its limit for the minute, and they end where a line is handed to a phone's *outbox* to be sent. So parsing, tokens, the limits for each minute, sockets, timers and the disk are only tested, by `stet test --scripts`. The proofs don't rule out a panic either. A command that panics only disconnects its sender, and a panic in a timeout stops the server.

The rest of this section gives the details, a subject at a time.

### Calls
It's proved that calls follow the tables in src/moves.stet, which say who may do what to a call and where each event takes it. The two exceptions are that a call whose queue time is up ends instead of waiting again, and that a stop ends every call as `gone`, with none after it. An allowed command that names its call is carried out, unless the person whom it invites is away, your line is in use or 100,000 entries of history are unsaved. No command but `HANGUP`, `REJECT` or `QUIT` can drop a caller, and two people stay connected until one of them acts or goes, or the server stops. Only your holder can connect you straight from a hold, and a hang-up, a sign-out or a timeout never connects anyone.

It's only tested when a `DIAL` is accepted, which call a command is about if it gives no number, that each notice that's due is sent, and that no call moves between a signal and the stop.

### Lines and privacy
It's proved that an accepted line is handed once to each person who's connected to the speaker and to nobody else, and that a refused line reaches nobody. While you're connected, your line is refused only if a listener is behind or being disconnected, or if a `PRIVATE` line would reach anyone but the person that it names. While you stay on hold, the call sends you no notice, `STATUS` shows only your holder, and the call gives the same refusal to every action of yours but hanging up. A held caller's `WHO` depends only on who is signed in, and the call's `EVENT` lines read to her as if there had been no consultation.

It's only tested that lines stay in order on their way to a socket, and that nothing else that a held caller is sent gives a consultation away. For that, 45 scripts are each played with and without one, and all that she receives is compared, though not how long it takes. NOTES.md lists the ways in which she can still find out who was consulted.

### Callers who are waiting
It's proved that whoever is waiting has someone else in the call who's responsible for them, that everyone in a call is signed in, and that every wait but a hold has a deadline, before which it can't time out. Within three timeouts, such a wait is over or has joined the queue. A failed transfer or an expired park rings its sender, or else the fallback, if she's signed in and isn't the caller or the one who didn't answer. Short of a stop, a held, parked, transferred or queued caller isn't cut off in these three cases, none of which covers a colleague on hold after a swap:
- An attendant other than the caller stays signed in, and the call's queue time isn't up.
- The call isn't in the queue, and the fallback is signed in and is neither the caller nor the one being waited for.
- The call isn't in the queue, and the fallback signs in a second time and isn't the caller.

It's only tested that deadlines are set to the right times and fire, and that no waiting call is lost by some way around these rules. Long random runs check the rules from what each phone is told.

### The queue and `WHO`
It's proved that a call joins the queue at the back, and keeps its place and its deadline. The queue only rings a free attendant, and only for the earliest call that's ringing nobody, and no such call is left waiting while an attendant is free. Attendants make no difference to a call outside the queue, except that its caller may be queued where it would have ended. `WHO` lists each signed-in extension once, in order of name, with the word that "Who is free" gives it.

It's only tested which attendant keeps a call and which is rung, when a rest begins and ends, that a call does end when its queue time is up, and how the lines of `WHO`, `QUEUE` and `LOT` are written. The random runs check the queue against a slow model.

### The history
It's proved that a `connected` line names just the people who are connected in its entry, and whoever is on hold. For the time that you had a part in a call, hiding a consultation never makes up a connection or hides one of yours.

It's only tested that each change gets its entry, who may read it, and what you're shown of the time before you came or after you left. So is all that touches the disk: that the history survives crashes and faults, that nothing said is saved, and how long a phone waits for a failing disk. One rule is checked at each save as the server runs, which is that the highest saved call number never goes down.

## The code
The rules never wait or do I/O. stage.stet has those for one call, and notice.stet says what each person is told. board.stet holds the whole office, and each of its parts, such as board_sessions.stet or board_queue.stet, has one job. Every change of a call's stage goes through board_changes.stet. The board keeps the queue's order in call_queue.stet, the lines to send in outbox.stet, and the history to save in unsaved.stet.

Around the rules, live.stet shares the board and runs its timers, and talk.stet and protocol.stet serve a connection. history.stet words the history, archive.stet keeps it on disk, and patience.stet says how long a phone waits for that.

The proofs about one call are in moves.stet, promises.stet and history_proofs.stet, and the rest are claims on the board and at the top of main.stet. terms.stet and board_terms.stet define the words that they use.

The tests in src/scenes/ run the whole server on a simulated network, clock and disk, with the helpers in main.tests. board.tests has the random runs, and test/office.py runs the built server with 601 extensions.
