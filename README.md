# Worn Label Recall Check

This is the server for a recall hotline. People who ring it often have a label that is scratched or half missing. An operator connects over TCP and types what the caller can read, and the server asks only questions that could settle whether the appliance is recalled. If it is, the server opens a remedy form. It also keeps track of what needs a review, and of who is owed a call.

This page uses these words:

- A *unit* is one appliance that was made, with its serial number.
- A *run* is a production record. It covers the units of one model, from a first serial number to a last.
- A *recall* covers some ranges of serial numbers, and offers a *remedy*, such as a repair.
- The *catalog* is the file that lists the runs and the recalls.
- A *case* is what the server saves about one caller's appliance: their answers, the verdict, the form and any calls back.
- The *verdict* is *affected* if every unit that fits the answers is recalled, and *unaffected* if none of them is. It's *unresolved* if no unit fits at all, or if no question could settle the matter, and then the case waits for a person to review it.

## Running it

Build the server and start it on the example catalog, from the project's top:

    stet build
    TOKENS=ann:change-me-0123456789 tmp/main --listen 127.0.0.1:9000 --catalog example/catalog.json

Once it says that it's listening, connect from a second terminal with any line client:

    nc 127.0.0.1 9000

Type what follows each `>`. This caller thinks that the fifth character is an 8, and the end of their label is missing. On a second look, they're sure that it's a 3 or an 8.

    > LOGIN change-me-0123456789
    HELLO ann
    OK
    > NEW KT24-(8)1*
    CASE 1
    SAID 1 serial KT24(8)1*
    ASK #5 Counting letters and digits, what is character 5?
    OK
    > ANSWER [38]
    CASE 1
    SAID 1 serial KT24(8)1*
    SAID 2 #5 [38]
    ASK colour What colour is the body? (white, black, steel, other)
    OK
    > ANSWER white
    CASE 1
    SAID 1 serial KT24(8)1*
    SAID 2 #5 [38]
    SAID 3 colour white
    VERDICT affected
    RECALL handle certain replacement The handle can come off. Stop using the kettle.
    FORM needs name contact address
    OK
    > FORM name Zoe Park
    CASE 1
    SAID 1 serial KT24(8)1*
    SAID 2 #5 [38]
    SAID 3 colour white
    VERDICT affected
    RECALL handle certain replacement The handle can come off. Stop using the kettle.
    FORM needs contact address
    FIELD name Zoe Park
    OK
    > FORM contact 555-0101
    CASE 1
    SAID 1 serial KT24(8)1*
    SAID 2 #5 [38]
    SAID 3 colour white
    VERDICT affected
    RECALL handle certain replacement The handle can come off. Stop using the kettle.
    FORM needs address
    FIELD name Zoe Park
    FIELD contact 555-0101
    OK
    > FORM address 4 Mill Lane
    CASE 1
    SAID 1 serial KT24(8)1*
    SAID 2 #5 [38]
    SAID 3 colour white
    VERDICT affected
    RECALL handle certain replacement The handle can come off. Stop using the kettle.
    FORM ready
    FIELD name Zoe Park
    FIELD contact 555-0101
    FIELD address 4 Mill Lane
    OK
    > SUBMIT
    CASE 1
    SAID 1 serial KT24(8)1*
    SAID 2 #5 [38]
    SAID 3 colour white
    VERDICT affected
    RECALL handle certain replacement The handle can come off. Stop using the kettle.
    FORM submitted
    FIELD name Zoe Park
    FIELD contact 555-0101
    FIELD address 4 Mill Lane
    OK
    > FORMS
    ITEM 1 affected handle
    OK
    > QUIT
    OK

Ctrl-C stops the server. Cases are saved in the folder that DATA names, or else in `data`, so the next one will be case 2.

TOKENS has a `name:token` pair for each operator, with commas between them. The connection isn't encrypted, and any operator can open any case, so keep the server on a private network. If it can't start, its exit code is 2 for a bad setting or catalog, 3 if another server is using the data, 4 if the data is damaged, and otherwise 1.

## What's proved and what's tested, in short

The compiler proves these things for any catalog and anything that an operator types:

- An appliance is called unaffected only if some unit fits the answers and none that fits is recalled. It's called affected only if some unit fits and all that fit are recalled. Answers that contradict each other go to review.
- Correcting an answer gives the same verdict as having the corrected answers from the start.
- No command removes a case, or drops an answer other than the one that it corrects. Only an affected case can submit a form, and only once.
- Every case is on one of the operators' lists, unless it's unaffected or has been reviewed. A caller who is owed a call stays owed until an operator records reaching them.

These things are only tested:

- Each question is the best one, and the hotline doesn't give up while one could help.
- A valid command is carried out, and the details of its reply are worded as this page says.
- A restart notices a changed catalog, and what was confirmed survives a crash.

Nothing can show that the catalog itself is right. [What's proved](#whats-proved) and [What's only tested](#whats-only-tested) give the full account.

## The dialogue

A serial number or a model is typed with these marks. Case and spaces are ignored, and so are `-`, `/` and `.` outside square brackets.

| Mark | Meaning |
|-|-|
| `7` | A clear character |
| `[38]` | Certainly one of these |
| `[B/D]` | B or D. Letters need a `/` between them |
| `[2-5]` | A span, which is the same as `[2345]` |
| `(8)` | A doubtful guess, which rules nothing out, since a wrong guess could clear a recalled appliance |
| `?` | One unreadable character. As a whole answer, it means that the caller can't tell |
| `*` | A missing stretch of any length, at most once |

A span runs between two digits or two letters, and its first end may not come after its second. Spans and single characters can be mixed, so `[0-27]` is 0, 1, 2 or 7, and `[3/8]` is 3 or 8. Any other hyphen in square brackets is refused, as are two spans that share an end (`[1-3-5]`) and any full stop. Square brackets are notation only in a serial number, a model or a character. For a feature they get `ERR choice`, and in a name, a contact, an address or a note they're plain text.

**Two letters in a row in square brackets are refused,** even with spaces between, so that `[worn]` or `[2 to 5]` isn't taken for a choice of characters. That goes for `[B D]` and `[A-CX-Z]` too, which are written `[B/D]` and `[A-C/X-Z]`. The refusal is `ERR notation`, or `ERR one_mark` for a character. A lone letter is still a character, so `[x]` is X and `[n/a]` is N or A. A SAID line puts `/` between the letters, as in `[0D/O]`, so it can be typed back if it fits in a line's 1,024 bytes.

**O is taken for 0, and I for 1,** in any answer about the serial number, one of its characters or the model. That holds in square brackets too, even within a span. So `KT24-41O3` finds KT24-4103, and its SAID line still shows the O. No other letter is taken for a digit, and as the end of a span they're still letters, so `[O-5]` is refused. If the catalog really has an O or an I there, the letter fits that unit as well.

| Command | What it does |
|-|-|
| `LOGIN token` | Has to come first, or the connection is closed |
| `NEW serial` | Starts a case |
| `ANSWER value` | Answers the question that was just shown |
| `TELL topic value` | Adds an answer that wasn't asked for |
| `CORRECT n topic value` | Replaces answer n |
| `FORM field text` | Fills in the remedy form's `name`, `contact` or `address` |
| `SUBMIT` | Submits the form |
| `CALLER name text`, `CALLER contact text` | Takes the caller's details, whatever the verdict |
| `CALL promised note` | Records that the caller is owed a call |
| `CALL missed note` | Records a try that failed |
| `CALL reached note` | Records that we spoke to the caller, who may have rung us |
| `OPEN case` | Takes up a case again |
| `REVIEWS [after]` | Lists the cases that are waiting for review |
| `REVIEWED note` | Takes this case off that list, unless its answers have changed, or it has become unreachable, since you were last shown it |
| `FORMS [after]` | Lists the affected cases whose forms are submitted |
| `UNFINISHED [after]` | Lists the cases that have a question waiting, or are affected and have no submitted form, even if the call is still going on or the case has been reviewed |
| `CALLBACKS [after]` | Lists the cases that are owed a call, unless they're unreachable |
| `HELP`, `QUIT` | |

A topic is `serial`, `model`, one of the catalog's features, or a character: `#5` is the fifth, and `#-2` the second from the end.

**A CORRECT that changes an answer's topic** gets `ERR other_topic`, and changes nothing, if it would replace the case's only `serial` answer, or if another answer already has the new topic. CORRECT's other refusals come first. Any other wrong number is accepted, such as that of one of two `serial` answers, so check the SAID lines.

**`serial ?` counts as a `serial` answer for CORRECT,** as a `?` does on any topic. So after `NEW KT24-4103` and `TELL serial ?`, a mistyped `CORRECT 1 colour black` is accepted, and clears a recalled kettle.

Lines are in UTF-8. A reply ends with `OK`, or is the one line `ERR code advice`. `BYE` comes before the server hangs up. A recall is `certain` if it covers every unit that fits, and otherwise `possible`. The questions end with the verdict, even if one more could make a recall certain. A case is unresolved because of `no_record`, `contradiction` or `ambiguous`. A list has up to 100 `ITEM` lines, and then `MORE n` if you should ask again after n.

### Calling people back

This caller can't look at the label again until they're home:

    > NEW KT24-[23]500
    CASE 2
    SAID 1 serial KT24[23]500
    ASK #5 Counting letters and digits, what is character 5?
    OK
    > CALLER contact 555-0102
    CASE 2
    SAID 1 serial KT24[23]500
    ASK #5 Counting letters and digits, what is character 5?
    CALLER contact 555-0102
    OK
    > CALL promised After six.
    CASE 2
    SAID 1 serial KT24[23]500
    ASK #5 Counting letters and digits, what is character 5?
    CALLER contact 555-0102
    CALL 1 ann promised After six.
    CALLBACK due
    OK

A case has one name and one contact, which are also its form's, even if that's submitted or held. They're shown as FIELD lines if the reply has a FORM line, and otherwise as CALLER lines. Each CALL adds a numbered entry, and a case keeps its latest 20.

A call becomes owed by `CALL promised`, and each time a changed catalog changes the case's verdict, its set of recalls or one of their remedies. Only `CALL reached` ends that, and only if no question is waiting. It doesn't count as a review. An answer or a correction never makes a call owed, or ends what's owed, even if it changes the verdict.

A case that's owed a call shows `CALLBACK unreachable` if it has no contact or at least three misses, and otherwise `CALLBACK due`. The misses go back to zero on `promised`, on `reached`, on another such change of catalog, and when the contact changes. An unreachable case waits for review, and becoming unreachable lapses an earlier review's note. REVIEWED takes it off REVIEWS, and leaves it unreachable. If it wasn't unreachable when you were last shown it, and no other refusal applies, you get `ERR changed` and have to OPEN it again.

CALLER and CALL get the first of these refusals that applies:

| Code | When |
|-|-|
| `field` | The second word isn't one that the command takes |
| `text` | The text or note is blank, is over 500 bytes or has control characters |
| `no_case` | There's no current case |
| `no_call` | `missed` or `reached`, when no call is owed |
| `no_contact` | `promised` or `missed`, when there's no contact |
| `changed` | `missed` or `reached`, when the answers or the contact aren't those that you were last shown |

## The catalog

The catalog is a JSON file, such as [example/catalog.json](example/catalog.json), which the server reads when it starts.

- `runs` are the production records. `first` and `last` are both included, and may differ only in their digits, which count up as one number.
- `features` are what a caller can be asked to look at. If a run leaves one out, its units may have any of the choices.
- `recalls` have ranges, which apply to every model unless they name one.

**The runs must be complete.** Only units in a run count, so a worn label from a run that was left out can be cleared by the other units that it fits, even if the appliance is recalled. A recalled range that touches no run is refused.

**Read the warnings after each edit.** A range *misses* a serial number that it takes in, if no run has that number. If the range names a model, only that model's runs count. At every start, before it listens, the server writes a line on standard error for each range that misses any, in the catalog's order:

    WARNING recall handle range 1 misses KT244000

That's the lowest such number, without separators, and each recall's ranges count from 1. A run may stop short or have a misspelt model, or those numbers may never have been made. The server can't tell which, so it starts anyway, and such a slip can clear a recalled appliance until the catalog is mended. There's no warning for a range that's too short, or for a run that was left out if other runs that count have its numbers.

The catalog may have 10,000 runs and 10,000 ranges that cut them into 50,000 pieces, and 20 features of 50 choices. A serial number may have 32 characters, of which 1 to 18 are digits. At those limits, a wholly unreadable label takes about two seconds, and a mostly readable one under 10 ms.

### When the catalog changes

Restart the server. It reassesses every saved case before it listens, so from the first reply, every case and every list goes by the new catalog.

A case waits for review, and is owed a call, if that changes its verdict, its set of recalls, or the remedy of any of them, certain or possible. It needn't have a form, and having a question waiting counts as a verdict. Just above `REVIEW waiting`, it shows `WAS unaffected`, `WAS unresolved`, `WAS asking`, or `WAS affected` and its old recalls. Only REVIEWED ends the wait and removes the line. Until then the line stays as it first was, even if an answer or another catalog changes the verdict back. A lesser change, such as another question or reason, `possible` becoming `certain`, or the order of the recalls, only updates the case and lapses its review's note. Changing only a recall's advice owes no call or review.

Just above the WAS line, `REMEDY cord was repair` is shown for each recall on that line, in order, that now has another remedy than it had then. These lines go when the WAS line does. So there's none for a recall that the catalog no longer has, or that the case gained after its WAS line, and a remedy that came and went in between isn't shown.

**What it costs.** Each saved case takes about as long as a reply about it does, shared among the cores, and no operator can connect meanwhile. These were measured on four cores:

| Catalog | Saved cases | Start on a changed catalog | On the same one |
|-|-|-|-|
| The example | 100,000, of which 20,000 change | 0.6 s | 0.1 s |
| The largest | 5,000 mostly readable labels and 8 unreadable ones | 14 s | 0.2 s |
| The largest | 64 wholly unreadable labels | 30 s, and 640 MB | 0.2 s |

A slow disk adds to that, since up to 64 changed cases share a sync. Any edit to the catalog counts as a change, other than to its spacing. If such a start is cut short, what it saved stands, and the next one goes through all the cases again.

## Upgrading

Earlier builds are named here for what they lacked. WAS lines came first, then CALL, then taking O and I for digits, and then REMEDY lines. This build opens the data of them all, and data that was saved since REMEDY lines needs nothing done. For anything older:

1. Back up the data if you may go back, since those builds can't open it once this one has started on it.
2. Start this build once on the catalog in use, before you change a remedy. That start reassesses every case, just as if the catalog had changed.

Each case is compared with the outcome that it was last saved with. Each of these also applies to data that's old enough:

- **Before REMEDY lines,** no remedies were saved. Those cases count as having had the remedies of the first catalog that a later build starts on, even if that start is cut short, so long as it saved anything. A WAS line from then gets no REMEDY lines. An answer that was saved with a word in brackets still means a choice of its letters, until it's corrected.
- **Before O and I were taken for digits,** they were just letters. They now count as digits in saved answers too. If that changes a case's verdict or recalls, it gets a WAS line and is owed a call.
- **Before CALL,** no call could be owed. A case that was saved with a WAS line is now owed one.
- **Before WAS lines,** OPEN could change a verdict and keep no record of it. Such a case gets no WAS line for that change, and is owed no call. The very first builds also saved `?.` as exactly one character. It still means that until it's corrected, though it's shown as `?`.

## What's proved

These hold for any catalog, any saved cases and anything that an operator types. A unit is *on record* if it's in one of the catalog's runs, and only those units can fit. A case's *outcome* is its verdict, with its recalls and their remedies or with its reason, or else the question that's waiting.

**The verdict**

- It's unaffected exactly when some unit on record fits all the answers and no recalled unit does. So true answers about a recalled unit on record never clear it.
- It's affected exactly when some unit fits and all that fit are recalled.
- Saying O for 0, or I for 1, in a serial number, a character or a model never rules out a unit that would otherwise fit. So it never gets that unit a wrong verdict, `no_record` or `contradiction`. This doesn't apply to answers about features.
- If no unit fits, as when two answers contradict each other, it's unresolved. An unresolved case is marked for review when it's new, and again whenever its answers or its outcome change.
- An affected case names exactly the recalls that cover a unit that fits, and one is certain exactly when it covers them all. So an affected caller whose answers are true of a unit on record hears of each of its recalls, and no other is called certain.
- A question is asked only while both recalled and other units fit. It's about the model, a feature or a character that a reading marked as unclear, and never about a topic that has an answer.

**What's typed and supplied**

- A serial number or a model is accepted exactly when it follows the notation above and has at most 32 marks besides a `*`. It gets just the marks that were typed. A character has to follow the notation too, so none of the three is accepted with two letters in a row in square brackets. Square brackets stand for exactly the characters that they name or span.
- The answer that's saved has the topic and the value of the operator's line. For ANSWER, the topic is the question that this connection was last shown.
- Once its JSON is read, a catalog that's accepted has exactly the file's runs, with their choices of features, and its recalls and their ranges.
- A range is found to miss a serial number exactly when it does, and the one that's found is the lowest. Writing the WARNING lines is only tested.

**The commands**

- A command saves at most one case, once, and nothing else saves one but a start on a changed catalog. Only NEW and OPEN change which case is the current one, and there's none after either is refused, however garbled the rest of its line is.
- TELL and ANSWER add one answer to the current case. `CORRECT n` replaces just its answer n. The form stays as it was, and any review lapses.
- CORRECT is accepted exactly when the case has that answer and `other_topic` doesn't apply. No command takes away a case's last `serial` answer, though CORRECT may change its value, even to `?`.
- The outcome that's saved and shown is worked out from the case's answers as they now are, so a correction gives the same outcome as a case that had those answers from the start. Only REVIEWED, CALLER and CALL keep the outcome that was saved.
- A change is made to the case as it's stored at that moment, so it keeps whatever else another operator has changed. If two correct the same answer or fill in the same field, the later one stands. The reply is made only once the store has the case.
- A review is saved only if the case has just the answers that this connection was last shown. An unreachable case must also have been shown then as `CALLBACK unreachable`.
- A reply's CASE and SAID lines number that case and its answers. Its ASK, VERDICT and RECALL lines give that case's outcome and no other, with the catalog's remedy for each recall.
- FORM is accepted exactly when the appliance is affected, and changes just the field that it names. SUBMIT is accepted exactly when the form is also complete and hasn't been submitted before.
- No command removes a case, empties a field or undoes a submission, and none drops an answer, other than the one that CORRECT replaces.

**The lists**

- REVIEWS holds exactly the cases without a review that are unresolved, that have a WAS line, that are unreachable, or whose recalls aren't those that their form was submitted for, whatever their remedies.
- FORMS holds exactly the affected cases with a submitted form.
- UNFINISHED holds exactly the other affected cases and those with a question waiting.
- Every case is on one of those three, unless it's unaffected or has a review.
- CALLBACKS holds exactly the cases that are owed a call and aren't unreachable.
- The lists go by each case's saved outcome. A page has the next cases after the number given, in order and with none skipped, and MORE if there are others. That a page holds 100 is only tested.

**Calling back**

- A case becomes owed a call only by a promise, or when reassessing it against the catalog changes its verdict, its recalls or their remedies. It stays owed until `CALL reached` is saved with no question waiting, from a connection that was last shown its present answers and contact.
- A case that's owed a call is on CALLBACKS or REVIEWS, unless it has been reviewed since it became unreachable.
- CALLER and CALL change no answer or outcome, and submit no form. CALLER changes just the name or the contact, which are the form's too, whatever the verdict.
- A CALL is accepted exactly when none of `no_call`, `no_contact` and `changed` applies. It adds one entry with its operator, kind and note, and drops only what's older than the latest 20. No other command touches the entries.
- Misses are counted and go back to zero just as described above.

**A changed catalog**

The server saves a *digest*, or fingerprint, of the catalog that its cases go by.

- A start that finds this catalog's digest saves nothing.
- Any other start removes the old digest, reassesses every case, saves those that changed and then saves the new digest. No command runs until it has.
- Reassessing keeps a case's answers and form. If it changes the verdict, the set of recalls or one of their remedies, the case takes the new outcome, is owed a call, waits for review and remembers the old one for its WAS line. Nothing else makes a case remember one.
- Until REVIEWED, such a case remembers the first outcome that was overturned, and its reply ends with its WAS line and `REVIEW waiting`.

### Where the proofs stop

- They don't show that a request finishes without a panic, or that a valid one is carried out. They cover what's saved, and the reply to a request that succeeds. So even where they say "accepted exactly when", a command may still be refused for its topic, its field or its text, for having no current case, or because it can't be saved.
- They take the store's word that it keeps what it's given, and that its index has each case under the lists that it was filed under. They don't cover converting a case that an earlier build saved.
- They don't show that a restart always notices a changed catalog, or a build with new rules such as the one for O and I. If it didn't, the lists would give old verdicts, and no call would be owed for a new one until its case was opened. That an operator who has seen a case's answers has seen its present verdict rests on this too.
- They end at a reply's lines, before those are joined and sent.

## What's only tested

- Whole calls are compared with a model that lists every unit. That tests that each question could settle the case and is the best one, how ties go, and that none is left when the hotline gives up. The catalogs have up to ten runs, five digits, three features and four overlapping recalls, and the label is read once or twice. Some callers say O and I for digits, and some catalogs have those letters. Where no question would settle the case alone, the model accepts any that could with others. NOTES.md has the one exception.
- The same model tests which answers are blamed for a contradiction, and that recalls are named once each and in the catalog's order.
- Two operators' commands are compared with a plain list of cases. That tests that valid commands are accepted, and which refusal the others get.
- The same plain list is restarted on seven catalogs, to test that the lists say what OPEN would after any series of restarts.
- Tests cut a start short, and check that it loses nothing. Others open the data that four earlier builds saved, and check that their cases are reassessed even on the same catalog, take the first catalog's remedies, and are owed a call if they have a WAS line.
- Tests check that a whole reply to a span is the same as one to its characters typed out, and that a SAID line means what was saved.
- The rest of a reply's wording is tested, including how it spells topics and answers, its REASON, FORM, CALLER, CALL, `CALLBACK due`, REMEDY, WAS and REVIEW lines and an ITEM's summary. So is the rule that outside text can't start a line of its own.
- Tests cover reading the catalog's JSON, and which catalogs are refused. A start's WARNING lines are compared with looking up each serial number of each range.
- The whole server is run on a simulated network and disk. That tests the tokens, the limits on a connection, operators acting at once, and that what was confirmed survives a crash, a power failure or a bad disk.

The server also checks on every change that no case is removed.
