# Notes

## What must always hold
1. I'm told that my appliance is unaffected only if production records match what I said, and none of them is recalled.
2. I'm told that it's affected only if production records match, and all of them are recalled.
3. If my answers contradict each other, I get neither verdict, and my case goes to review.
4. If I correct an answer, I get the verdict that I'd have got by giving it correctly at the start.
5. I'm asked only questions that could settle the matter, and the hotline doesn't give up while there is one. The one exception is under Questions, below.
6. Only an affected appliance gets a remedy form, and a case submits it only once.
7. An answer or a form that the hotline has confirmed is never lost.
8. Square brackets in an answer are either refused, as they always are with two letters in a row, or keep every character that they name or span as a possibility. A span gets the same reply as its characters typed out, with `/` between letters.
9. Saying O for a zero, or I for a one, never rules out my own appliance.
10. Unless my appliance is unaffected or my case has been reviewed, it's on REVIEWS, FORMS or UNFINISHED.
11. What a list says of a case is what I'd see if I opened it. So a build that changes how outcomes or questions are chosen must also raise `verdict.rules_version`, to have the saved cases reassessed.
12. If a changed catalog changes my verdict, my recalls or my remedy, I'm owed a call, and my case waits for review until someone has reviewed it.
13. Once I'm owed a call, I stay owed until an operator who has seen my present verdict records reaching me.
14. While I'm owed a call, my case is on CALLBACKS or REVIEWS, unless it has been reviewed since it became unreachable. Only an operator who was shown that it's unreachable can review it then.
15. Taking my details or ringing me never changes my answers or my verdict, and never submits a form.
16. A correction never puts another topic in place of my only answer about the serial number.

## Other rules

### Answers
- A second answer on a topic is added to the first, and has to agree with it. Answers that each fit some unit, but no unit together, count as contradictory.
- A case holds 100 answers.
- Later answers stand after a correction. That includes "character 5 is a 3" after the serial number is retyped.
- A saved answer means what its SAID line shows, however it was typed. So for a serial number, a model or a character, `?.` means "can't tell", as `?` does.
- Spans may overlap if each has its own two ends, so `[1-3 3-5]` is 1 to 5. Brackets that name no character are refused.
- There's no way to say just the letter O or I, so if only that tells a recalled unit from a sound one, the case is unresolved. A typed 0 or 1 never fits a letter.
- Separators are ignored in the catalog too, so `K1.5` and `K15` are one model.

### Questions
- The best question is the one whose answer would settle the case for the most units, if each caller answers with just what's on their label. If none would alone, it's one of a set that would together, with none to spare. Ties go to the question that leaves the units least mixed, and then to the model, the features and the characters from left to right. Scores that agree to 11 digits are tied.
- Rule 5 has one exception. If the search for such a set runs out of steps, the hotline asks a question that only narrows the units down. That can happen in these ways:
  - A label fits a few hundred partly recalled runs, or very many models that differ only in O for 0 or I for 1.
  - Two readings count about six unclear characters from both ends, and fit serial numbers of several lengths.
  - The catalog has many features. With 20 features of 10 choices, just 15 partly recalled runs can get a caller 14 questions in vain.
- A partial answer or "can't tell" ends the questions on its topic. `#5` and `#-4` are two topics even if they're one character, so with two readings a caller who can't tell one may be asked the other.
- An O or an I that's typed by itself is a clear character, so it isn't asked about, even if both the letter and the digit fit.

### Forms, reviews and calls
- Two cases for one appliance may each submit a form, and FORMS lists both.
- While a case isn't affected, its submitted form is held, and an unsubmitted one is hidden, apart from the caller's name and contact. A submitted form's address can be mended only while it's affected.
- A review's note lapses when an answer is corrected, even to what it was.
- REVIEWED and CALL go by the last reply that showed the case on this connection, and a list doesn't count. If that showed it as unreachable, REVIEWED is accepted even if the case has been due, or got another contact, in between. `CALL reached` ends even a promise that was made since that reply.
- Contacts are compared as typed, apart from the spaces around them. So `555 0101` is a change from `555-0101`.

### Connections and starts
- Any line that begins with the letters NEW or OPEN leaves the current case. After any other mistyped command, such as `NWE`, the next one is still about that case.
- A connection is closed after 30 idle minutes, or a line of over 1,024 bytes. That counts what was typed, so spans can fit where their characters typed out wouldn't.
- If a start on a changed catalog can't save the cases, as on a full disk, the server exits and takes no calls.
- A start that's cut short counts as a change of catalog for the cases that it had reached. They wait for review, and are owed a call, even if the next start is on the earlier catalog.
