# A Party We Can All Afford

This page is for siblings who are planning their parents' fiftieth anniversary, and are too polite to say what they can afford. They pass one device around, say in private what they can really manage, and get one plan that fits everybody. Afterward, it helps them to settle the real bills.

It has no server, and the answers never leave the device. It's written in Stet, whose pages are experimental, and has been tried only in Chromium.

## Run it

    stet run --watch

That serves the page at http://127.0.0.1:8080, and needs Node 22.15 or later.

## Try the example

1. Press **Try an example family**. Cara, Dev, Josie and Theo have their answers filled in, and the page says "3 of 4 sealed".
2. Press **Seal the rest**. They're $80 short of their favorite, so the page holds a second round.
3. Press **Have the rest say yes**, and then **We’re all here**.

The plan is **Weekend at a lake house**, on a Saturday about five months away, with $2,000 to share. The jobs are on the shared screen, and each share is in its owner's envelope. To see Cara's, press her envelope and then **I’m Cara**. The secret word, "gold", is filled in for you.

| Sibling | Jobs | Share |
|-|-|-|
| Cara | Making the slideshow | $760 |
| Dev | Making the bookings | $320 |
| Josie | Cooking, and baking the cake | $270 |
| Theo | Cleaning up | $650 |

To go on to the bills, press **Close my envelope**, **Settle up** and **Add a bill**. Enter "The house", 1900 and Cara, and press **Save** and then **Seal the rest**. The final shares are $720, $300, $250 and $630, and Cara's envelope tells her to take $1,180 out of the kitty. **Leave the example** erases it all.

## Plan your own

1. Together, press **Plan ours**, name the siblings, and adjust the dates and the possible celebrations.
2. Still together, each choose a secret word, in any order.
3. Each in turn, open your envelope with your word, answer questions about wishes, dates, travel, money, jobs and fairness, and seal them.
4. If a small concession would help, everybody takes a second turn.
5. Together, see the celebration, its date, its cost and who does what.
6. When the real bills are in, press **Settle up**, and settle them through a kitty.

## What's proved, and what's only tested

The rules are plain functions, and Stet proves these things of them, for every family and every call that returns:

- The shares add up to the cost exactly, and are as even as the limits allow. The same goes for the real bills.
- Nobody is given more money or hours than they offered in either round, or a job, a date, a place or a celebration that they refused.
- There's a plan whenever one fits, and none that fits is loved by more siblings.
- Nothing private opens without its owner's word. The celebration, its date and what's set aside don't depend on who ruled an idea out, or why.
- The order of turns doesn't change the result.

**The page itself is only tested.** That covers what each screen, the copied message and the printout show, the warnings, other tabs, closing a private screen, and passing the right answer, sibling or bill to the rules. So a proved rule can still be broken on the page.

**Some small helpers are only tested too,** since the proofs rely on them just as the code does. They read an answer to judge what fits, match a name or a bill's payer to a sibling, and turn a typed word into the hash that's compared.

A plan also gives some things away just by existing, as [What it can't hide](#what-it-cant-hide) explains. To run the checks:

    stet prove
    stet test --scripts    # the scripts need Chromium, and Python 3.11 or later

## The rules

What follows the word **Proved** is proved, with the two gaps above. Take any other rule as only tested.

### The setup

- There can be 3 to 6 siblings, 8 dates, and 8 celebrations with 5 jobs each.
- Money is in whole dollars, euros or pounds, up to a million. A limit or a kitty figure in settling up can be more.
- A change of currency converts nothing, so $300 comes back as £300 for its owner to seal again.
- Answers don't expire, and a result never changes with the calendar. A date that has gone by stays on the list, and can be chosen.
- Answers are kept by name, and the page asks before a change of names erases any.
- With other names, the example becomes a real family, which starts with empty envelopes and no bills.

**Proved:** When the setup changes, nobody gets answers or a word that weren't under their name, and anybody whose answers would be lost is on the list to warn of.

**Only tested:** The warning names nobody else.

### Words and turns

- A name that's added or changed in the setup needs a new word, as does a sibling who has forgotten theirs.
- Whoever has a new word is named on the shared screen and at the last step of every interview. That's so even if others have yet to choose their first word.
- The words of the first choosing aren't named. They include a name that's added or corrected while nobody has a word or has lost one, and the missing words of a family that was saved without them.

**Proved:**

- Nothing opens or is sealed until everybody has a word. After that, an interview, a request or an envelope opens only to its owner's.
- Answers can be changed until the last envelope is sealed. From then on, no first answer changes unless every envelope is unsealed, so nobody can try one budget after another against the others' answers.
- Reopening the questions, saving the setup or forgetting a word unseals everybody, and there's no second round or result until all have sealed again.
- Forgetting a word erases that sibling's answers, and keeps everybody else's.
- Whoever's word is forgotten is listed as having a new one, and so is a newcomer to a family that has any word. They stay listed until they leave the family or the last envelope is sealed, which empties the list.
- In the choosing of words and in either round, two siblings in a row can swap their first turns and leave the very same state, from which every result is worked out. A later change of mind counts only if it comes before the last seal.

**Only tested:** One family gets the same plan in all 24 orders, and two orders are tried through the page.

### Choosing the celebration

Of the celebrations that fit, the plan is:

1. the one that most siblings love;
2. then one that needs no conceded money or hours;
3. then the one with less **To share**, which is its price plus the help that its plan would hire, and leaves out fares;
4. then the one with the lower listed price;
5. and then the first listed.

The date is the nearest to the anniversary that suits all, or the earlier of two. Another celebration "also fits" if it could be held on that date, within everybody's first money and hours. Otherwise it's "set aside".

**Proved:**

- There's a plan whenever one fits, and none that fits is loved by more siblings.
- The celebration and the date are from the family's lists, and nobody gets a date, a place or a celebration that they refused.
- No new plan has more to share than another that's loved as much and fits everybody's first money and hours, nor as much and a higher listed price.
- The celebrations that are said to fit are just those that fit everybody's first money and hours.

**Only tested:** Three things are proved of the search, but not of the final plan. They're that its date is the nearest, how a tie goes between two celebrations that both need a concession, and that the last tie goes to the first listed.

### The second round

- A small concession is up to 15% more money, two more hours, or a date that was marked "at a pinch".
- Everybody takes a turn, even those who are asked nothing.
- A sibling is asked if their money or hours could be part of a way to a better plan, whether or not it's the favorite. A way is left out if another is loved as much and takes no more from anybody.
- Each is asked once, for the most that any way could need, and a yes is all or nothing.
- A yes lapses unless it makes a plan possible or brings a better-loved one, and extra money covers only the gap.
- When a date has to be conceded, money and hours are asked for and used only if they bring more than the date would alone.

**Proved:**

- A second round is held just when the most that could be asked would bring a plan, or a better-loved one.
- Nobody is asked for more than a small concession. A reply is accepted just when its owner could open a request and it gives no more than was asked.
- Nobody goes past their first money or hours if a plan that's loved as much would spare everybody that, on a date that all have accepted.

**Only tested:** The full 15% and two hours are considered. The right people are asked for enough, so that whoever says no, the plan is the most loved that the others would stretch to. Money and hours are asked for only if they'd bring more than the dates alone, and an unneeded yes, even to a date, leaves no trace in the plan.

### Jobs and shares

The brief counts travel and work "if all agree", and there's a separate vote on each. A fare always comes out of the traveler's own limit, and lowers their share only if all agree.

**Proved:**

- Each job goes to a sibling who didn't refuse it, or to help that can be hired.
- Each sibling's jobs are within their hours, and their share plus their fare is within their budget, counting whatever they conceded.
- Conceded hours are the last resort. Jobs are hired out only when the family can't cover them in their first hours, even if the help is free, and then as cheaply as can be. They go first to those who'd do them gladly, then as evenly as they can, and then to whoever is listed first.
- The envelopes' shares add up to the announced price plus its hired help, and none is negative. Each envelope opens to its owner's word, and has their jobs from the announced plan.
- Nobody who pays gives more than a sibling with budget to spare, but for an odd dollar, which goes to whoever is listed first. A fare counts as giving only if all agree, and so does work, at the hourly rate.
- No share takes conceded money while another sibling has some of their budget left, and conceded money is drawn on evenly.

**Only tested:** The siblings are listed in alphabetical order.

### What the shared screen shows

Shares are private unless everybody votes to show them. Even then, one that's held down to a limit would give that limit away, and shares that count travel would differ by the fares.

**Proved:**

- Until there's a result, the screen is told only the setup, who has a word or a new one, which round it is and who has sealed. Settling up, below, adds to that.
- It's given the shares just when everybody voted for that, travel doesn't count, and each share plus its owner's fare is below their budget. They're the same shares as in the envelopes.
- Those shares would be the same for any other budgets and fares that leave everybody below their budget, given the same celebration, jobs and votes.
- The celebration, its date and what's set aside don't depend on who stood in the way, why, or who gave way. They depend only on what's possible for the family as a whole, how many love each possible idea, what each would come to with its hired help, and which rule for ties the plan goes by. "Possible" is judged on the first answers, with the conceded dates, with all that was conceded, and with the most that could be asked.
- The jobs and shown shares do depend on each sibling's answers. The jobs go only by the hours and jobs that each offered, unless somebody works conceded hours. At most, the jobs and shares also go by each one's budget, fare to that celebration, votes and concessions.

**Only tested:** An idea that's out of reach leaves the screen as if it had never been listed.

### Settling up

1. Together, enter the bills. Each has a description, a whole amount above zero, and a payer, who is a sibling or the kitty. Their total replaces the planned price and hired help.
2. Each in turn, seal three figures, which can be changed until the last turn is sealed. They're your real fare, your limit with travel included, and your kitty figure, which is what you've put in or taken out.
3. Each in turn, read your final share, put in or take out what your envelope says, and press **Done**, even with nothing to move. When all have, the party is paid for.

Everybody sees the bills, their total beside the planned cost, and who has sealed or is done. They never see a fare, a limit or a kitty figure. The copied message and the printout have the plan, the bills and any shown shares. The planned shares and the jobs are behind **Back to the plan**, and a family that has bills reloads to settling up.

If the limits can't cover the bills, the shared screen says so, with no amount or name, and nobody gets a final share. Each turn then tells that round's gap, until all have sealed again, a bill is added or removed, an amount changes or the plan is taken back. A fare above its owner's limit gives a share of nothing, and stops nothing.

**Proved:**

- There are never more than 30 bills, and they never come to more than a million.
- Settling up changes no answer, and so not the celebration, the date or the jobs.
- A turn opens just to its owner's word, when there's a plan and a bill and every bill has a payer. Each sibling seals only for themselves, and nobody can once there's a result.
- A fare starts at the planned one. A limit starts at its owner's budget, or their planned share plus planned fare if that's more. An open turn's figures are accepted just when the limit isn't below that start.
- The last seal gives a result if the limits, less the fares, cover the bills. If they don't, it gives the gap, rounded up to $5, and unseals everybody, with their figures kept.
- Two siblings in a row can swap their first seals of a round and leave the very same state.
- The envelopes' final shares add up to the bills. None is negative, or more than its owner's limit leaves after their real fare.
- They're even in the same way as planned shares, by the same votes, with the real fares and the planned hours. Money past a budget is used only once every budget is spent, and then evenly.
- **Done** adds the move to its owner's kitty figure alone, and is refused if they're done already. If the figures are true and everybody makes their move, each has paid just their final share, and the kitty ends empty.
- Until there's a result, the shared screen is told only the bills, who has sealed, and whether the last round fell short. Then it's told who is done.
- It's given the envelopes' final shares on the same terms as planned ones, going by real fares and first budgets. They'd be the same for any other fares, budgets, limits and kitty figures that leave everybody below their budget, given the same bills, jobs and votes.

**Only tested:** A kitty figure starts at nothing, "put in" and "take out" are the right way round, and the party is said to be paid for only when all are done. The right reason is given for refusing a bill. One family gets the same final shares in all 24 orders.

### Changes while settling up

- Whatever would unseal the turns warns first if anybody is sealed, so removing a bill asks only then. **Go round again** is offered once there's a result.
- A *correction* is a bill that's saved with a new description, a new payer or both, and the same amount. It's saved at once, at any point and with no warning. The form says so when a bill is being changed, and not for a new one. Saving a bill as it was changes nothing.
- If a payer is corrected after **Done**, the old payer and the new one stay sealed, and their envelopes ask only for the difference. Both have to press **Done** again, even if the payer has been changed back meanwhile.
- Payers are kept by name, so a changed name has left the family, and one that comes back has its bills again. No turn opens while a bill's payer has left.

**Proved:**

- Adding or removing a bill, changing an amount or going round again unseals everybody. The figures are kept, so a late bill asks each sibling only for the difference.
- A correction keeps every seal, every figure and any gap. Whoever was done stays done, unless the bills that they paid now come to a different sum.
- So long as every bill has a payer, each turn opens after a correction with the same three figures and gap, or with the same final share. The shares are shown or kept in the envelopes as before.
- Reopening, a change to the setup and a forgotten word keep the bills, and clear every fare, limit and gap, which start afresh from the next plan.
- Each sibling keeps their kitty figure, unless their word is forgotten or their name is changed or removed. Then it goes back to nothing, even if the name returns.

**Only tested:** A corrected bill keeps its place, and the form takes no bill without a payer.

### Private screens and forms

- A dark screen is private, and a light one is for everybody. In high-contrast mode, where the device chooses the colors, a private screen has a thick frame instead.
- A reload, Back or Forward never lands on a private screen, and keeps no word or figure that was typed on one. A look at another tab or app closes nothing.
- A half-typed figure is never quoted on a shared screen.
- A half-done form isn't stored, so the page asks before it's left or reloaded, though a phone may not ask at a reload. A setup or a bill isn't private, so Back and Forward leave it as it was.
- A double click or tap removes just the bill, date or celebration that it began on.

These are only tested, and touch and high contrast are emulated.

### Other tabs

A change in another tab closes any private screen, half-done form or open question, without asking, and nothing comes of it.

A tab can also miss a change, as when it's frozen. It then does nothing, and says so, in these cases:

- It has missed a change to the setup.
- It's given a yes to a question, and has missed any change at all.
- It's sealing a turn, and has missed the naming of a new word or the end of the round.
- It's changing a name, which would erase answers that it has missed.
- It's saving a bill, figures or **Done**, and the bills or figures that it showed have changed.

These are only tested. The compiler does check that every yes-or-no question goes through the one function that closes it.

### Saved families

- Answers are kept unencrypted in the browser's storage, so that a reload doesn't lose them, until somebody presses **Erase everything**. The compiler checks that the page's code never uses the network.
- A save is checked each time that it's read. If it has a concession that isn't small, or a limit that's below its owner's budget, the page starts afresh.
- An earlier version left hired help out of a tie. A family may have booked the plan that it made, so they keep it until they reopen the questions, save the setup or forget a word. Its screen says that a tie went to the lower listed price. A family that was saved with no plan yet gets today's rule.

**Proved:** An old plan's tie goes by the listed price alone. No step changes the rule under a plan that stands, and the last seal before any new plan brings in today's.

**Only tested:** An old save opens on the plan that it had.

## What it can't hide

### In the plan

- Everybody can make the plan's date and afford to get there, and whoever has a job was willing to do it. A sibling with no job, beside one with several, may well have offered little time or turned them down.
- Siblings who compare envelopes can work out the remaining share, whether it's planned or final. If travel counts, a sibling's own share can tell them what the others' fares come to, though not whose they are.
- Shares that stay in the envelopes say that travel counts, or that somebody voted no or is at their limit. Shares that are shown say that somebody voted against counting travel, and can tell whether all voted to count work.
- A second round says that something was nearly in reach, which an idea that somebody refused outright never is. It doesn't say what, or who was short, though a private request for money can tell the family's gap to within $5.
- An idea that's set aside, beside a dearer one that fits with the same place and jobs, was plainly ruled out by somebody.
- If the plan's listed price is above that of an idea that "Also fits", that idea was either loved less or needed hired help. That doesn't say for which job, or who turned it down.
- When a plan needs conceded money, a cheaper idea in the same place may show as "Set aside". That hints that somebody stretched, though not who.
- With no plan, the screen says whether any date was open to all.

### From a determined sibling

- The secret word keeps out a curious sibling, and not one who opens the developer tools.
- The page can't tell who chose a word. It relies on the family being together for the first choosing, and on each sibling checking with whoever is named before they seal.
- A sibling whose own word stops working should check with all the others. Whoever replaced it could have replaced their words and answers too, and cleared the names by sealing every envelope. The plan's screen doesn't warn of that.

### In a real kitty

- Whoever holds it, or can count it or read its account, sees each move. The bills are public, so a move gives away its owner's final share, and a share that's held down to a limit gives away that limit. A box that nobody counts between turns hides the most, or somebody outside the family can hold it.
- The others may see who goes to the kitty and who doesn't. Somebody who has to take money out may have to wait until others have put theirs in, which tells them something of those moves.
- "The limits can't cover the bills" says that the limits, less the fares, come to less than the total, and the gap tells each sibling that sum to within $5. A later round tells whether somebody gave more, and a sibling's own final share can tell them what the others gave together, though not who.
- Final shares that stay in the envelopes when the planned ones were shown say that somebody has reached their budget.

## Other limits

### In settling up

- The page never sees the money. It takes each kitty figure and each **Done** on trust, so the real kitty ends empty only if they're true.
- What a sibling put in or took out before they left the family is in nobody's figure. The page doesn't mention it, and it has to be squared with them by hand.
- Respelling a name erases that sibling's kitty figure, though the warning speaks only of answers. Unless they enter it again, they're told to put that money in twice.
- Saving the setup, even to fix a typo, drops everybody's real fare and limit with no word of that. A sibling who doesn't enter their fare again may be asked for more.
- A sibling whose fare is above their limit has to cover the fare before a higher limit narrows the gap, and isn't told so.
- No turn opens without a bill. So if the only bill is refunded and removed, nobody is told to take their money back.

### In the setup and the browser

- A half-done setup is closed unasked by any change in another tab, even trying the example.
- A date that's typed in the setup is left out unless **Add date** is pressed. A price to hire that isn't whole, such as 650.50, goes blank if a picture is then picked, and that job can't be hired out. Neither gets a message.
- On a phone 320 pixels wide, a celebration's form breaks the jobs' names in the middle of words.
- A damaged save gives the welcome screen with no message. Its answers stay in the browser's storage until another family is begun and erased.

## The code

It's all in site/src, where rules/ has the plain functions, session/ the page's state, and views/ the screens.

| To find | Read |
|-|-|
| Who may see or change an answer | rules/gathering.stet |
| What a plan promises | rules/plan.stet |
| Which celebration wins, and how a tie goes | rules/ranking.stet |
| The rule for ties that only old saves use | rules/old_ties.stet |
| How a cost is shared, planned or real | rules/sharing.stet |
| Settling up | rules/settling.stet |
| The proofs that compare calls, with no code that runs | rules/proofs/ |
| How a change is saved, or refused in a stale tab | session/changes.stet |
| How a form asks before it's left | views/unsaved.stet |

Tests sit beside what they test, and share the helpers in steps.tests and rules/helpers.tests. Four of them take drawn families, and compare what they're told with a plain version:

- rules/whole_plan.tests compares the celebration, the date, the jobs, the shares and each envelope, for 3 to 6 siblings and both rounds.
- rules/second_round_model.tests compares what the second round asks, and what it brings.
- rules/history.tests goes through forgotten words, turns and changes of name.
- rules/kitty_history.tests goes through bills, corrections, turns and moves.

old_saves.tests opens four families that earlier versions saved. The scripts in the project's test/ folder drive Chromium, for Back and Forward, double clicks and taps, and high-contrast mode.

The page uses Stet's look, icons, dialog, toasts, combobox, avatar and text_order. It leaves out extra/data_table, since the jobs, costs and bills are short lists to read like a receipt, with no columns to sort or filter. It leaves out tabs, since the interview's steps have to be taken in order, and settling up follows the plan.
