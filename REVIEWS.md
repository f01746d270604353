# Reviews

## 2027-01-09, at c16253e

I read the rules, their claims and the views, and tried the built page in Chromium with real clicks, taps and keys. I found three bugs, all outside the proved rules.

These went right: odd amounts ("400.50", "1,200", "$400", Arabic digits, 20 digits), limits of 16 digits, a far time zone, and six siblings with eight celebrations of five jobs and 30 bills near a million, where a turn took about two seconds at most. So did double presses on **I'm Ben**, **Save**, **Unseal**, **I forgot my word** and **Erase everything**, at twelve screen sizes.

Each case below starts from the family in TICKET.md's cases, at its plan: Ann, Ben, Cy and Di, with a budget of $240 for Cy and $2,000 for the others. I loaded that family as a save, and took the steps through the page.

### Bugs, worst first

**1. The browser's Forward button opens a sibling's envelope without their word.**

- Input: come to the page from any other, in the same tab. Cy opens their envelope, leaves it by the browser's Back button, and hands the device on. Ben presses Forward.
- Right: the shared screen, or a request for Cy's word, as after a reload. Cy's budget is a private answer, and README.md says that the word keeps out a curious sibling who doesn't open the developer tools.
- Seen: Cy's open envelope, with "Your share is $225" and "$225 of the $240 you offered". It's the same if Cy goes on to another address and Ben presses Back. I saw it both in the built site and under `stet run`.

**2. A double click on a bill's remove button also deletes the next bill.**

- Input: with nobody sealed, the bills are Food $640 (Ann), Flowers $400 (Di), Cake $60 (Ben) and Band $100 (Cy). Double-click the × beside Flowers.
- Right: only Flowers goes, and the bills come to $800. Nobody chose to remove Cake. A double click in the setup removes just one date or celebration.
- Seen: Cake goes too, with no warning, notice or undo, and is still gone after a reload. The bills come to $740. Once all have sealed, Ben is told to put in $185, where he should put in $140. It happens with clicks 80, 150 or 300 ms apart, and with a double tap on a phone's screen.

**3. A question about erasing one sibling's answers can erase another's, after a change in a second tab.**

- Input: in one tab, pick Ben's envelope and press **I forgot my word**, and leave "Erase Ben's answers?" open. In a second tab, add a sibling called Al in the setup, and save. Go back to the first tab, and press **Erase**.
- Right: only Ben's answers go, or nothing does and the page says why. README.md says that forgetting a word erases that sibling's answers and keeps everybody else's, and that a change in another tab closes a half-done form.
- Seen: the question still names Ben, but Ann's word and answers are erased. Ben's are kept.
- The setup's question does the like. Change Di to Diane, save, and leave "Erase the answers of Di?" open. In a second tab, add Ed, who chooses a word and seals his answers. Press **Erase** in the first tab. Ed and his answers are gone too, though README.md says that the page asks before a change of names erases any.

### For the owner to decide

I saw each of these. They follow README.md or are left open by it, but could hurt a family.

- **A tie can go to the dearer celebration.** All have $2,000 and love both the garden party and the private dinner, and nobody will cook or decorate. The plan is the garden party, at $1,700 with its hired help, though the dinner fits at $1,400. A tie goes by the listed price, while the screen says that "the cheaper in a tie" was chosen.
- **Respelling a name can ask for money twice.** Once Food and Flowers are paid for, change Ben to Benjamin. The warning speaks only of answers, but his kitty figure goes too. If he seals his figures as they stand, he's told to put in his $267 again. The warning for a forgotten word does mention the kitty figure.
- **A sibling who leaves has money left in the kitty.** Remove Ben at that same point. Ann and Di are told to put in $267 more between them, and the page says that the party is paid for, with no word of Ben's $267.
- **The jobs hint at who offered little.** If Di offers no hours, the shared screen gives Ann and Cy two jobs each, and Di none.
- **Shown shares tell how the vote on work went.** With budgets of $2,000, they're $225, $165, $245 and $265 if all voted for it, and $225 each if not.
- **A date that has gone by can be the plan's date,** with no remark.
- **A mistyped price to hire can vanish.** In a celebration's form, type 650.50 as the price for cooking, and then pick a picture. The field goes blank with no message, and **Save** makes cooking a job that can't be hired out.
