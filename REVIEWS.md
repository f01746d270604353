# Reviews

Bugs 1 to 4 below have since been fixed, and so has the tie that went to the dearer celebration. The owner has left the rest as they are, and README.md gives them.

## 2027-01-09, at c16253e

I read the rules, their claims and the views, and tried the built page in Chromium with real clicks, taps and keys. I found three bugs, all outside the proved rules.

These went right: odd amounts ("400.50", "1,200", "$400", Arabic digits, 20 digits), limits of 16 digits, a far time zone, and six siblings with eight celebrations of five jobs and 30 bills near a million, where a turn took about two seconds at most. So did double presses on **I'm Ben**, **Save**, **Unseal**, **I forgot my word** and **Erase everything**, at twelve screen sizes.

Each case below starts from the family in TICKET.md's cases, at its plan: Ann, Ben, Cy and Di, with a budget of $240 for Cy and $2,000 for the others. I loaded that family as a save, and took the steps through the page.

### Bugs, worst first

**1. The browser's Forward button opens a sibling's envelope without their word.**

- Input: come to the page from any other, in the same tab. Cy opens their envelope, leaves it by the browser's Back button, and hands the device on. Ben presses Forward.
- Right: the shared screen, or a request for Cy's word, as after a reload. Cy's budget is a private answer, and README.md says that the word keeps out a curious sibling who doesn't open the developer tools.
- Seen: Cy's open envelope, with "Your share is $225" and "$225 of the $240 you offered". It's the same if Cy goes on to another address and Ben presses Back. I saw it both in the built site and under `stet run`.

**2. A double click on a bill's remove button also deletes the next bill.**

- Input: with nobody sealed, the bills are Food $640 (Ann), Flowers $400 (Di), Cake $60 (Ben) and Band $100 (Cy). Double-click the × beside Flowers.
- Right: only Flowers goes, and the bills come to $800. Nobody chose to remove Cake. A double click in the setup removes just one date or celebration.
- Seen: Cake goes too, with no warning, notice or undo, and is still gone after a reload. The bills come to $740. Once all have sealed, Ben is told to put in $185, where he should put in $140. It happens with clicks 80, 150 or 300 ms apart, and with a double tap on a phone's screen.

**3. A question about erasing one sibling's answers can erase another's, after a change in a second tab.**

- Input: in one tab, pick Ben's envelope and press **I forgot my word**, and leave "Erase Ben's answers?" open. In a second tab, add a sibling called Al in the setup, and save. Go back to the first tab, and press **Erase**.
- Right: only Ben's answers go, or nothing does and the page says why. README.md says that forgetting a word erases that sibling's answers and keeps everybody else's, and that a change in another tab closes a half-done form.
- Seen: the question still names Ben, but Ann's word and answers are erased. Ben's are kept.
- The setup's question does the like. Change Di to Diane, save, and leave "Erase the answers of Di?" open. In a second tab, add Ed, who chooses a word and seals his answers. Press **Erase** in the first tab. Ed and his answers are gone too, though README.md says that the page asks before a change of names erases any.

### For the owner to decide

I saw each of these. They follow README.md or are left open by it, but could hurt a family.

- **A tie can go to the dearer celebration.** All have $2,000 and love both the garden party and the private dinner, and nobody will cook or decorate. The plan is the garden party, at $1,700 with its hired help, though the dinner fits at $1,400. A tie goes by the listed price, while the screen says that "the cheaper in a tie" was chosen.
- **Respelling a name can ask for money twice.** Once Food and Flowers are paid for, change Ben to Benjamin. The warning speaks only of answers, but his kitty figure goes too. If he seals his figures as they stand, he's told to put in his $267 again. The warning for a forgotten word does mention the kitty figure.
- **A sibling who leaves has money left in the kitty.** Remove Ben at that same point. Ann and Di are told to put in $267 more between them, and the page says that the party is paid for, with no word of Ben's $267.
- **The jobs hint at who offered little.** If Di offers no hours, the shared screen gives Ann and Cy two jobs each, and Di none.
- **Shown shares tell how the vote on work went.** With budgets of $2,000, they're $225, $165, $245 and $265 if all voted for it, and $225 each if not.
- **A date that has gone by can be the plan's date,** with no remark.
- **A mistyped price to hire can vanish.** In a celebration's form, type 650.50 as the price for cooking, and then pick a picture. The field goes blank with no message, and **Save** makes cooking a job that can't be hired out.

## 2027-01-09, a second review, at 8b228eb

I looked where the review above didn't, in the built page in Chromium. I found one more bug, which is in how the page looks, and no wrong plan or share. The code hasn't changed since that review, and I didn't try its three bugs again.

To try the proved rules as the browser runs them, I loaded 180 drawn families of 3 to 6 as saves, took them through the page, and compared what they were told with a model of my own. Every celebration, date, job, share, gap and move agreed, as did when the shares were shown. Of those families, 56 had a second round, 6 had no plan, 35 fell short of their bills and 139 paid up.

These went right too:

- **Typing:** amounts such as "1.200" and "12,50" in German and French browsers, a year of five digits, and names such as `__proto__`, with emoji, Hebrew or markup, from the setup to the plan and through reloads.
- **Privacy:** Undo and Redo in the field for a word, a half-typed budget that's left behind, and Back to an envelope after **Erase everything** in another tab.
- **Doing things twice:** a double click on **Next** at each step, Enter pressed twice or held at a warning, and Escape again and again in a bill's form.
- **The browser:** storage that's full or blocked, which the page warns of, a frozen tab, plain HTTP, dark mode, the copied message and the printout's text.
- **Size:** a second round for six siblings with eight celebrations of five jobs, and a plan of $6,000,000. No step took much over a second.

The cases below start from the family in TICKET.md's cases, with the changes that they name.

### Bug

**4. In high-contrast mode, nobody can see which answer they've chosen, and a private screen can be light.**

- Input: turn on forced colors, as a contrast theme in Windows does. I used Chromium's emulation of `forced-colors: active`. Give everybody a budget of $220, so that there's a second round. Cy opens their turn, and clicks **Yes** to "Could you spend up to $20 more?".
- Right: the chosen answer is marked, so that Cy can see what they're about to seal. README.md also says that a dark screen is private and a light one is for everybody, and the page says "It turns light again when it's safe to hand back".
- Seen: **Yes** isn't marked, in either the light theme or the dark one. In the light one, the screen is the same to the pixel with **Yes**, **No** or neither chosen. A reopened interview doesn't show its kept choices either. In the light theme, Cy's envelope, with "$225 of the $240 you offered", is as white as the shared screen, though it still says "For Cy's eyes only".

### For the owner to decide

I saw each of these. They follow README.md or are left open by it, but could hurt a family.

- **Fixing a typo in the setup drops the real fares, and can ask for more money.** All have $2,000 and vote to count travel, and Ben's real fare is $200. He pays $110, and the party is paid for. Change "Rose" to "Rosa" in the setup and press Enter. Nothing asks first, and the hint says only that the answers are kept. Once all have sealed everything as it stands, Ben's fare is back at $0, and he's told to put in $150 more.
- **Raising a limit by the whole gap can do nothing.** Every budget is $250, there's one bill of $795, and Cy's real fare is $300. Each turn tells a gap of $45. Cy raises their limit by $45, and after another whole round the gap is still $45. Nothing tells Cy that their fare takes the first $50.
- **A full refund can't be shared out.** The only bill is a deposit of $400, paid by the kitty, and each has put in $100. It's refunded, so they remove it. The warning says that they'll be asked for the difference, but no turn opens without a bill, so nobody is told to take their $100 back.
- **One sibling can replace the others' answers, and leave no mark on the plan.** Ann presses **I forgot my word** for the other three, answers for them with $2,000 each, and seals her own. The plan names no new word, and says that "nobody gives more than they offered". README.md warns of this, but the page doesn't.
- **Trying the example in a second tab throws away a half-done setup** in the first, without asking.
- **A date that's typed but not added is dropped.** Type one under "Days when you could celebrate", and press **Start passing it around** without **Add date**. Nothing says that it was left out, and adding it later unseals everybody.
- **A damaged save starts afresh without a word.** With its last 30 characters cut off, the page shows its welcome screen. The answers are still in the browser's storage, and that screen has no **Erase everything**.
- **On a phone 320 pixels wide, a celebration's form breaks the jobs' names,** as in "Maki / ng / the / booki / ngs". At 360 they're whole.
