# Notes

## Open questions
- Should `serial ?` count as a second serial answer for CORRECT? For now it does, like any `serial` answer. So after `NEW KT24-4103` and `TELL serial ?`, a mistyped `CORRECT 1 colour black` is accepted, and clears the kettle.

## What must always hold
1. I'm told that my appliance is unaffected only if production records match what I said, and none of them is recalled.
2. I'm told that it's affected only if production records match, and all of them are recalled.
3. If my answers contradict each other, I get neither verdict, and my case goes to review.
4. If I correct an answer, I get the verdict that I'd have got by giving it correctly at the start.
5. I'm asked only questions that could settle the matter, and the hotline doesn't give up while there is one.
6. Only an affected appliance gets a remedy form, and a case submits it only once.
7. An answer or a form that the hotline has confirmed is never lost.
8. A span gets the same reply as typing out each of its characters in the brackets, with `/` between letters.
9. What I type in brackets is either refused, or keeps every character that it names or spans as a possibility.
10. Unless my appliance is unaffected or my case has been reviewed, it's on REVIEWS, FORMS or UNFINISHED.
11. What a list says of a case is what I'd see if I opened it. So a build that changes how outcomes or questions are chosen must also raise `catalog_file.rules_version`, to have the saved cases reassessed.
12. If a changed catalog changes my verdict, my recalls or my remedy, I'm owed a call, and my case waits for review until someone has reviewed it.
13. Once I'm owed a call, I stay owed until an operator who has seen my present verdict records reaching me.
14. While I'm owed a call, my case is on CALLBACKS or REVIEWS, unless it has been reviewed since it became unreachable.
15. Taking my details or ringing me never changes my answers or my verdict, and never submits a form.
16. Saying O for a zero, or I for a one, never rules out my own appliance.
17. An unreachable case is reviewed only by an operator who was shown that it's unreachable.
18. Square brackets with two letters in a row are always refused in an answer.
19. A correction never puts another topic in place of my only answer about the serial number.

## Other rules
- A doubtful character rules nothing out, since a wrong guess could clear a recalled appliance.
- There's no way to say just the letter O or I. If only that tells a recalled unit from a sound one, the case is unresolved and goes to review.
- A span that takes in O or I, such as `[A-Z]`, allows 0 or 1 too, by rule 8. A typed 0 or 1 never fits a letter.
- An O or an I that's typed by itself is a clear character, so it isn't asked about, even if both the letter and the digit fit. Questions are ranked as if each caller will answer with just what's on their label.
- Later answers stand after a correction. That includes "character 5 is a 3" after the serial number is retyped.
- If a start on a changed catalog can't save the cases, as on a full disk, the server exits and takes no calls.
- A start that's cut short counts as a change of catalog for the cases that it had reached. They wait for review, and are owed a call, even if the next start is on the earlier catalog. If it was this build's first, and had saved anything, all of an earlier build's cases count as having its remedies.
- A case that an earlier build saved is compared with the outcome that it was last saved with. If that build's OPEN had already changed its verdict, it gets no WAS line for that, and is owed no call.
- Only units in a production run count, so an exact serial number outside every run is unresolved, and a recalled one that's in no run doesn't stop an all-clear. A recalled range that touches no run is refused, and the server won't start.
- The best question is the one whose answer would settle the case for the most units. If none would alone, it's one of a set that would together, with none to spare. Ties go to the question that leaves the units least mixed, and then to the model, the features and the characters from left to right. Scores that agree to 11 digits are tied.
- Rule 5 has one exception. If the search for such a set runs out of steps, the hotline asks a question that only narrows the units down. That can happen if a label fits a few hundred partly recalled runs, or very many models that differ only in O for 0 or I for 1, or if two readings count about six unclear characters from both ends and fit serial numbers of several lengths.
- A topic isn't asked about once it has an answer, even a partial one or "can't tell". Nor is a clear character or a missing stretch. `#5` and `#-4` are two topics even if they're one character, so with two readings a caller who can't tell one may be asked the other.
- A second answer on a topic is added to the first, and has to agree with it. Only CORRECT replaces one. A case holds 100 answers.
- Answers that each fit some unit, but no unit together, count as contradictory.
- Every unresolved case goes to review. So does one whose recalls are no longer those that its form was submitted for, whatever their remedies. A review never changes the verdict, and its note lapses when the outcome changes, or an answer is added or corrected, even to what it was.
- REVIEWED goes by the last reply that showed the case on this connection, and a list doesn't count. If that showed it as unreachable, it doesn't matter that the case has been due in between.
- While a case isn't affected, its submitted form is held and left out of FORMS, and an unsubmitted one is hidden, apart from the caller's name and contact. A submitted form's address can be mended only while it's affected.
- An answer or a correction never makes a call owed, or ends what's owed, even if it changes the verdict.
- A promise is an entry, and sets the misses back to zero, even if a call is owed already.
- Contacts are compared as typed, apart from the spaces around them. So `555 0101` is a change from `555-0101`.
- Two cases for one appliance may each submit a form, and FORMS lists both.
- Spans may overlap if each has its own two ends, so `[1-3 3-5]` is 1 to 5. Brackets that name no character are refused.
- Square brackets are notation only in a serial number, a model or a character. For a feature they get `ERR choice`, and in a name, a contact, an address or a note they're plain text.
- A saved answer means what its SAID line shows, however it was typed. So for a serial number, a model or a character, `?.` means "can't tell", as `?` does. But a `?.` that an earlier build saved means exactly one character, though it's shown as `?`, until it's corrected.
- After a refused NEW or OPEN, the connection has no current case. That goes for any line that begins with those letters, however garbled the rest is. No other mistyped command ends the current case.
- A connection is closed after 30 idle minutes, or a line of over 1,024 bytes. That counts what was typed, so spans can fit where their characters typed out wouldn't.
