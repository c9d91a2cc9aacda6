# Worn Label Recall Check

A TCP hotline dialogue that decides whether an appliance is recalled from a partly readable serial number. It asks only questions that could settle the matter, ends with affected, unaffected or unresolved, and opens a remedy form for an affected appliance.

## Running it

    stet build
    TOKENS=ann:change-me-0123456789 tmp/main --listen 127.0.0.1:9000 --catalog example/catalog.json

TOKENS has a `name:token` pair for each operator, with commas between them. Cases are saved in the folder that DATA names, or in `data`. The connection isn't encrypted, and any operator can open any case, so keep it on a private network.

Connect with a line client, such as `nc 127.0.0.1 9000`. Here the operator types what follows each `>`:

    > LOGIN change-me-0123456789
    HELLO ann
    OK
    > NEW KT24-(8)1*
    CASE 1
    SAID 1 serial KT24(8)1*
    ASK #5 Counting letters and digits, what is character 5?
    OK
    > ANSWER ?
    CASE 1
    SAID 1 serial KT24(8)1*
    SAID 2 #5 ?
    ASK colour What colour is the body? (white, black, steel, other)
    OK
    > ANSWER white
    CASE 1
    SAID 1 serial KT24(8)1*
    SAID 2 #5 ?
    SAID 3 colour white
    VERDICT unresolved
    REASON ambiguous Some of the units that fit are recalled, and some aren't.
    REVIEW waiting
    OK
    > CORRECT 2 #5 [38]
    CASE 1
    SAID 1 serial KT24(8)1*
    SAID 2 #5 [38]
    SAID 3 colour white
    VERDICT affected
    RECALL handle certain replacement The handle can come off. Stop using the kettle.
    FORM needs name contact address
    OK

## The dialogue

A serial number or a model is typed with these marks. Case and spaces are ignored, and so are `-`, `/` and `.` outside square brackets.

| Mark | Meaning |
|-|-|
| `7` | A clear character |
| `[38]` | Certainly one of these |
| `[2-5]` | A span, which is the same as `[2345]` |
| `(8)` | A doubtful guess, which is noted but rules nothing out |
| `?` | One unreadable character. As a whole answer, it means that the caller can't tell |
| `*` | A missing stretch of any length, at most once |

A span runs between two digits or two letters, and its first end may not come after its second. Spans and single characters can be mixed, so `[0-27]` is 0, 1, 2 or 7, and `[3/8]` is 3 or 8. Any other hyphen in square brackets is refused, as are two spans that share an end (`[1-3-5]`) and any full stop.

| Command | What it does |
|-|-|
| `LOGIN token` | Has to come first, or the connection is closed |
| `NEW serial` | Starts a case |
| `ANSWER value` | Answers the question that was just shown |
| `TELL topic value` | Adds an answer that wasn't asked for |
| `CORRECT n topic value` | Replaces answer n |
| `FORM field text` | Fills in the remedy form's `name`, `contact` or `address` |
| `SUBMIT` | Submits the form |
| `OPEN case` | Takes up a case again |
| `REVIEWS [after]` | Lists the cases that are waiting for review |
| `REVIEWED note` | Takes this case off that list |
| `FORMS [after]` | Lists the affected cases whose forms are submitted |
| `HELP`, `QUIT` | |

A topic is `serial`, `model`, one of the catalog's features, or a character: `#5` is the fifth, and `#-2` the second from the end.

A reply ends with `OK`, or is the one line `ERR code advice`. `BYE` comes before the server hangs up. A recall is `certain` if it covers every unit that fits, and otherwise `possible`. A case is unresolved because of `no_record`, `contradiction` or `ambiguous`. A list has up to 100 `ITEM` lines, and then `MORE n` if you should ask again after n.

## The catalog

See [example/catalog.json](example/catalog.json). It's read at startup.

- `runs` are the production records. `first` and `last` are both included, and may differ only in their digits, which count up as one number.
- `features` are what a caller can be asked to look at. If a run leaves one out, its units may have any of the choices.
- `recalls` have ranges, which apply to every model unless they name one.

**The runs must be complete.** Only units in a run count, so a worn label from a run that was left out can be cleared by the other units that it fits, even if the appliance is recalled. A recalled range that touches no run is refused, but the server can't otherwise tell that a run is missing.

The catalog may have 10,000 runs and 10,000 ranges that cut them into 50,000 pieces, and 20 features of 50 choices. A serial number may have 32 characters, of which 1 to 18 are digits. At those limits, a wholly unreadable label takes about two seconds, and a mostly readable one under 10 ms.

## What's proved

For any catalog and any answers, whenever a case gets an outcome:

- It's unaffected exactly when some unit on record fits all the answers and no recalled unit does. So true answers about a recalled unit on record never clear it.
- It's affected exactly when some unit fits and all that fit are recalled.
- If no unit fits, as when two answers contradict each other, it's unresolved. An unresolved case is marked for review when it's new, and again whenever its answers or its outcome change.
- A correction replaces just that answer, and gives the same outcome as a case that had those answers from the start.
- A form can be filled in exactly when the appliance is affected, and submitted exactly when it's also complete and hasn't been submitted before.

If what's between a pair of square brackets is accepted, it stands for exactly the characters that it names or spans. Getting that text out of the operator's line, with its hyphens kept and its spaces dropped, is only tested, and so is which texts are refused.

## What's only tested

- Reading the catalog and the operator's lines, lining marks up with a serial number's characters, and wording the replies.
- That a whole answer with a span is the same as one with its characters typed out. Brackets are compared with a model that spells them out.
- Which recalls are named, and which answers are blamed for a contradiction.
- That each question could settle the case and is the best one, and that none is left when the hotline gives up. Whole calls are compared with a model that lists every unit. NOTES.md has two rare exceptions.
- Signing in, the two lists, operators acting at once, and that what was confirmed survives a crash, a power failure or a bad disk.

That no case is removed is checked on every change.
