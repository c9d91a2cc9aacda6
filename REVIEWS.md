# Reviews

## 2027-01-08, at 5f51d1d

**No bug found.**

### What was tried
All of it was on the built server, over TCP.

- About 7,000 whole calls on 177 random catalogs, against a new model that lists every unit. They had serial numbers of mixed lengths, real O and I, overlapping recalls, up to three readings, and partial or false answers. The verdicts and recalls all agreed, each question settled as many units as any could, and no call ended early or went on in vain.
- The ticket's cases, huge and negative numbers, odd Unicode, lines of 1,023 to 1,025 bytes, a line cut off by a hang-up, and wrong tokens.
- 120 connections submitting one form and adding answers to one case, and a review that crosses the third miss.
- A kill while 30 operators were saving, which lost none of 119,023 confirmed cases. Then starts on a changed catalog, four of them killed partway. Also the three earlier builds' stores in test/.
- Each data file cut short or removed, the folder replaced while in use or reached by a link, a second server on it, and writes that fail. Nothing confirmed was lost without an error.
- Catalogs that are cut short or doubled, or have misspelt or repeated keys. All were refused.
- The largest catalog, where the slowest reply took 3.8 s, for two unreadable readings. A clear label waited 2.2 s behind 32 unreadable ones. With 10,000 nested recalls on one run, which no real catalog would have, a start took 25 s.

### For the owner to decide
README.md or NOTES.md allows each of these, but each could hurt a caller. The worst come first, and the catalog is the example unless another is given.

1. **A recalled unit that's in no run can be cleared.** Extend the cord recall to KT25-2999, past the end of its run. The server starts without a warning, and `NEW KT2?-2500` is unaffected, though KT25-2500 is recalled. Should a label that fits a recalled number outside every run go to review?
2. **A mistyped NEW leaves the last caller's case open.** Submit a form, and send `NWE KT24-4200`, which is refused, and `FORM address B st`. The first caller's submitted address is replaced, with no review. A stray up-arrow before `NEW` leaves the case open too. Should any unknown command end the current case?
3. **A real letter O that's read as a zero can clear a recalled unit.** With KO-10 to KO-19 recalled and K0-10 to K0-19 sound, `NEW K0-15` is unaffected. `NEW KO-15` is unresolved, as in NOTES.md's open question. Should a catalog with such pairs get a warning?
4. **An answer about a character outlives a retyped serial number.** `NEW KT24-?700`, `ANSWER 1` and `CORRECT 1 serial KT25-?700` is unaffected, with no new question. If the caller first read the wrong kettle, theirs may be the recalled KT25-0700. Should it be asked again?
5. **A correction that overturns an all-clear owes no call.** After `NEW KT24-2500` and `CALLER contact 5`, a second operator opens the case and sends `CORRECT 1 serial KT24-3500`. It's affected and on UNFINISHED, but not on CALLBACKS or REVIEWS, and nothing shows that the caller was told it was safe. Should it be owed a call?
6. **A reviewer can sign off a contact that they haven't seen.** ann is shown a case as unreachable. bob gives it a new contact and misses that three times. ann's `REVIEWED old number is dead` is accepted, and the case leaves its last list. Should a changed contact refuse the review?
7. **Questions that can't settle a case are asked on smaller catalogs than NOTES.md describes.** Take 20 features of 10 choices, and 15 runs of 1,000 units from K000000 on, with units 200 to 499 of each recalled. For feature j, run i has every choice but number (i + j) mod 10. No answers could settle `NEW K*`, yet a caller who can't tell is asked 14 questions. Is that acceptable? If so, rule 5's exception should name many features too.
8. **A slip in the catalog makes work that undoing it doesn't remove.** Renaming `colour` to `color` made a cleared case with a colour answer unresolved and owed a call. Starts on a changed catalog that were killed, followed by one on the old catalog, left 2,634 cleared cases on REVIEWS. Is a way to preview a new catalog wanted?
9. **One appliance can get two remedies.** Two cases for KT24-4103, with the same name and contact, both submit, and FORMS lists both with no hint of a repeat. Should the second go to review?

## 2027-01-08, a second review, at fabf08e

**No bug found.**

### What was tried
All of it was on the built server, over TCP, where the review above hadn't looked.

- About 90,000 random commands from three operators taking turns, against a new model of the forms, reviews, calls, refusals and lists. They ran across 480 starts on five catalogs, with kills and clean stops between. All agreed.
- About 2,800 truthful calls on 12 catalogs, with up to 10,000 runs, week codes, 18-digit numbers, or 10,000 single units recalled from one run. None got a wrong verdict or missed a recall. The slowest reply took 4.5 s, and some took 2 s with only 500 runs.
- Input that was built to be slow. A contradiction among 10 of 99 answers took 5.2 s on 10,000 runs. A vague label took 7.5 s on five runs with 20 features of 50 choices.
- Going back to an earlier build, and forward again. Cases that 6474fa9 saved in between were reassessed, and 4074d43 refused the data.
- 45,000 long notes and then a kill, a store that fills the memory limit, and a shutdown during a slow answer. Nothing confirmed was lost.
- Paging through 1,000 cases while another operator reviewed them, and 600 commands sent at once before a half-close.
- Ordinary words in answers, invisible and Persian text in forms, and models that are spelt almost alike.

### For the owner to decide
README.md or NOTES.md allows each of these too. The worst come first, the numbers go on from the list above, and the catalog is the example unless another is given.

10. **A word in square brackets can clear a recalled kettle.** KT24-3103 and KT24-4103 are recalled, but `NEW KT24-[illegible]103` is unaffected, with no question or review, since its I counts as a 1. So is the same label with `[worn]`, `[missing]`, `[unknown]`, `[not 2]` or `[2 to 5]`, and so is `ANSWER [unknown]` after `NEW KT24-?103`. Before O and I were taken for digits, `[illegible]` was `no_record` and went to review. A case saved that way with a contact is now on CALLBACKS as `unaffected`, as well as on REVIEWS. The ticket says to refuse nothing new. Should brackets that look like words be refused?
11. **A run with a misspelt model drops out of its recall.** Split KT24-4000 to KT24-4999 off the first run, and give it the model `K2OO`. The server starts with no warning about it, and the fully readable `NEW KT24-4103` is unaffected, though it's in the handle recall's range. Should a range that names one model, and takes in units of another, get a warning?
12. **CORRECT with the wrong number can erase the serial number and clear the case.** Send `NEW KT24-4103`, `TELL colour ?` and `CORRECT 1 colour black`, with 1 typed for 2. The case is unaffected on its colour alone, is on no list, and no longer shows the serial number anywhere. With 2, it's a contradiction and goes to review. Should a correction that changes the topic, or removes the only serial number, be refused?
13. **A recall's new remedy or advice reaches nobody.** Submit a form for `KT25-0700`, whose remedy is a repair. Restart with the cord recall's remedy as `refund`, and advice that warns of fire. REVIEWS and CALLBACKS are empty, and the submitted case shows a refund, with no sign that the caller was told of a repair. Should such a change owe a call?
14. **Two models that differ only in a separator become one.** Give `K1.5` and `K15` each the run A000 to A999, and recall only K1.5's. The catalog is accepted, and `NEW A123` with `TELL model K15` is affected, with the recall as `certain`. Should that catalog be refused?
15. **A late `CALL reached` ends a promise that its operator never saw.** ann is shown a case as `CALLBACK due`. bob then records `CALL reached x` and `CALL promised ring tomorrow`. ann's `CALL reached x` is accepted, and the case leaves CALLBACKS. Should a newer promise refuse it with `ERR changed`?
16. **A `possible` recall is never settled.** `NEW KT24-4?03` has the cord recall as `possible`, and isn't asked for character 6, which would decide it. Once its form is submitted, FORMS shows `affected handle cord`, just as if both were certain. Should the hotline go on asking while the remedy is in doubt?
