# Notes

## Open questions
- **How far can a doubtful character be trusted?** Not at all, for now. It may be any character, since a wrong guess could clear a recalled appliance. An operator who can narrow it down writes `[38]`.

## What must always hold
1. I'm told that my appliance is unaffected only if production records match what I said, and none of them is recalled.
2. I'm told that it's affected only if production records match, and all of them are recalled.
3. If my answers contradict each other, I get neither verdict, and my case goes to review.
4. If I correct an answer, I get the verdict that I'd have got by giving it correctly at the start.
5. I'm asked only questions that could settle the matter, and the hotline doesn't give up while there is one.
6. Only an affected appliance gets a remedy form, and a case submits it only once.
7. An answer or a form that the hotline has confirmed is never lost.
