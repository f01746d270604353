# A Party We Can All Afford

Siblings planning their parents' fiftieth anniversary pass one device around, say in private what they can really manage, and get one plan that fits everybody. It's a web page with no server, written in Stet. Stet's pages are experimental, and this one has been tried only in Chromium.

    stet run --watch       # serves it at http://127.0.0.1:8080, and needs Node 22.15 or later
    stet prove
    stet test --scripts    # the scripts need Chromium, and Python 3.11 or later

To see it all in a minute, press **Try an example family**. To use it for real:

1. **Together,** name the siblings, and adjust the dates and the possible celebrations.
2. **Still together,** each choose a secret word, in any order. A dark screen is private, and a light one is for everybody. In high-contrast mode, where the device chooses the colors, a private screen has a thick frame instead. No interview opens until everybody has a word.
3. **Each in turn,** open your envelope with your word, answer questions about wishes, dates, travel, money, jobs and fairness, and seal them.
4. **If a small concession would help,** everybody takes a second turn, even those who are asked nothing.
5. **Together,** see the celebration, its date, its cost and who does what. Each share is in its owner's envelope.
6. **When the real bills are in,** press **Settle up**, and settle them through a kitty.

## Where the brief was open

- **Are shares private?** Yes, since a share that's held down to a limit gives that limit away. The shared screen has them only if everybody votes for that, nobody is at their limit, and travel doesn't count, since shares that count it differ by the fares.
- **Does "if all agree" cover travel, or only work?** There's a vote on each. A fare always comes out of the traveler's own limit, and lowers their share only if all agree.
- **Which plan is best?** Of those that fit, it's the one that most siblings love, then one that needs no conceded money or hours, then the one with less **To share**, which is its price plus the help that its plan would hire. After that come the lower listed price, and then the first listed. Fares don't count. The date is the nearest to the anniversary that suits all, or the earlier of two.
- **What of a plan that an earlier version made?** That version left hired help out of a tie. The family may have booked their plan, so they keep it until they take it back, by reopening the questions, saving the setup or forgetting a word. Its screen says that a tie went to the lower listed price. A family that was saved with no plan yet gets today's rule.
- **Who does which job?** Conceded hours are the last resort. Jobs are hired out only when the family can't cover them, even if the help is free, and then as cheaply as can be. They go first to those who'd do them gladly, then as evenly as they can, and then by alphabetical order.
- **What's a small concession?** Up to 15% more money, two more hours, or a date that was marked "at a pinch". A yes lapses unless it makes a plan possible or brings a better-loved one, and extra money covers only the gap. When a date has to be conceded, money and hours are asked for and used only if they bring more than the date would alone.
- **Who is asked?** Everybody whose money or hours could be part of a way to a better plan, whether or not it's the favorite. A way is left out if another is loved as much and takes no more from anybody. Each is asked once, for the most that any way could need, and a yes is all or nothing.
- **Which celebrations "also fit"?** Those that fit on the plan's date, within everybody's first money and hours. One that would need conceded money or hours is "set aside".
- **Can answers be changed?** Until the last envelope is sealed. After that, or after a change to the setup, there's no new result until everybody has sealed again, so nobody can try one budget after another against the others' answers. Answers are kept by name, and the page asks before a change of names erases any. With other names, the example starts with empty envelopes.
- **What if a word is forgotten?** That sibling's answers are erased, and everybody else's are unsealed and kept. No interview opens until they've chosen a new word. A name that's added or changed in the setup needs a word in the same way.
- **Who is named as having a new word?** Each of those siblings, on the shared screen and the last step of every interview, from then until everybody has next sealed. That's so even if others have yet to choose their first word. The words of the first choosing aren't named, and those include a name that's added or corrected while nobody has a word or has lost one, and the missing words of a family that was saved without them.
- **What if the page is left with a private screen open?** Coming back by Back or Forward gives the shared screen, as a reload does, with no typed word or figure kept. A look at another tab or app closes nothing.
- **What if a form is left half done?** It isn't stored, so the page asks before it's left or reloaded, though a phone may not ask at a reload. A change in another tab closes it without asking, and so leaves no private screen open. A tab that has missed a change to the setup, the naming of a new word, or the end of a round, saves no turn, and says so. Nor does it save a bill, figures or **Done** if the bills or figures that it showed have changed.
- **What if a question is left open?** A change in another tab closes any question about erasing, reopening or unsealing, and nothing comes of it. If the tab has missed any change, a yes does nothing, and the page says so. Nor does a change of names erase answers that the tab has missed.

There can be 3 to 6 siblings, 8 dates, and 8 celebrations with 5 jobs each. Money is in whole dollars, euros or pounds, up to a million, though a limit or a kitty figure in settling up can be more, and an odd dollar goes by alphabetical order.

Answers don't expire. A result never changes with the calendar, so a date that has gone by stays on the list, and can be chosen. A change of currency converts nothing, so $300 comes back as £300 for its owner to seal again.

## Settling up

1. **Together,** enter up to 30 bills, each with a description, a whole amount above zero, and who paid: a sibling or the kitty. Their total, a million at most, replaces the planned price and hired help. The celebration, date and jobs stay as they are.
2. **Each in turn,** seal three figures, which can be changed until the last turn is sealed. Your real fare starts at the planned one. Your limit, travel included, starts at your budget, or your planned share plus planned fare if that's more, and can be anything from there up. What you've put into the kitty or taken out starts at nothing.
3. **Each in turn,** read your final share, put in or take out what your envelope says, and press **Done**, even with nothing to move. That adds the move to your kitty figure, once. When all have, the party is paid for.

- **How is the total shared?** By the plan's rules and votes, with the real fares and the planned hours. Money past a budget is used only once every budget is spent, and then evenly. A fare above its owner's limit gives a share of nothing, and stops nothing.
- **What if the limits can't cover it?** Nobody gets a final share. The shared screen says so, with no amount or name, and every turn is unsealed, with its figures kept. Each turn tells that round's gap, rounded up to $5, until all have sealed again, a bill is added or removed, an amount changes or the plan is taken back.
- **What does everybody see?** The bills, their total beside the planned cost, and who has sealed or is done. Final shares are shown on the same terms as planned ones, going by real fares and first budgets. A fare, a limit or a kitty figure never is. The copied message and the printout have the plan, the bills and any shown shares.
- **What takes a result back?** Adding or removing a bill, changing an amount, or **Go round again**, which is offered once there's a result. Each unseals every turn, after a warning if any is sealed. Figures are kept, so a late bill asks each sibling only for the difference. Saving a bill as it was changes nothing.
- **Does removing a bill ask first?** Only if somebody is sealed. A double click or tap removes just the bill that it began on, as it does a date or a celebration in the setup.
- **What's a correction?** Saving a bill with a new description, a new payer or both, and the same amount. It's saved at once, at any point and with no warning, and the bill keeps its place. It unseals nobody, and changes no final share, no gap and none of anybody's three figures. The form says so when a bill is being changed, and not for a new one.
- **What if a payer is corrected after "Done"?** The old payer and the new one have no longer paid just their share, so neither counts as done. They stay sealed, their envelopes ask only for the difference, and the party is paid for once they've pressed **Done** again, even if the payer has been changed back meanwhile. Everybody else who was done still is.
- **What if the plan is taken back?** The bills and kitty figures are kept, and fares and limits start afresh from the next plan. A kitty figure is erased with its owner's answers. When the example becomes a real family, its bills go too.
- **What if a payer leaves the family?** No turn opens until their bills have another payer. Payers are kept by name, as answers are, so a changed name has left, and one that comes back has its bills again.
- **Where is the plan meanwhile?** Behind **Back to the plan**, with the planned shares and the jobs in its envelopes. A family that has bills reloads to settling up.

## The rules, and how they're checked

The rules are plain functions in site/src/rules. The proofs are about those, and cover calls that return. Two gaps apply to every rule below, and the last column of each table adds what else is only tested.

- **The page itself is only tested.** That's what each screen, the copied message and the printout show, the warnings, closing a private screen, and passing the right answer, sibling or bill to the rules. So a proved rule can still be broken on the page. The scripts in test/ try Back and Forward, double clicks and taps, and high-contrast mode in Chromium, where touch and high contrast are emulated.
- **Some small helpers are only tested,** since the proofs rely on them just as the code does. They read an answer to judge what fits, and match a name or a bill's payer to a sibling. Turning a typed word into the hash that's compared is only tested too.

| Rule | Proved | Only tested |
|-|-|-|
| Shares add up exactly | The envelopes' shares add up to the announced price plus its hired help, and none is negative. Any shares on the shared screen are the same ones. Each envelope opens to its owner's word, and has their jobs from the announced plan. | |
| Nobody gives more than they offered | Each sibling's share plus fare is within their budget, and their jobs are within their hours, counting whatever they conceded. Nobody gets a job, a date, a place or a celebration that they refused. The celebration and date are from the family's lists, and each job goes to a sibling or to help that can be hired. | |
| Concessions are small | Nobody is asked for more than 15% extra, two more hours, or a date that they didn't mark "at a pinch". A reply is accepted just when its owner could open a request and it gives no more than was asked. A second round is held just when the most that could be asked would bring a plan, or a better-loved one. | That the full 15% and two hours are considered. That the right people are asked for enough, so that whoever says no, the plan is the most loved that the others would stretch to. That a yes to a date lapses if it isn't needed. |
| The best plan is found | There's a plan whenever one fits, and none that fits is loved by more siblings. No new plan has more to share than another that's loved as much and fits everybody's first money and hours, nor as much and a higher listed price. A plan that an earlier version made goes by the listed price alone. No step changes the rule under a plan that stands, and the last seal before any new plan brings in today's. The jobs are shared out in the best way, as "Who does which job?" describes, and nobody is hired if the family can do them all in their first hours. | That the plan's date is the nearest that suits all, how a tie goes between two celebrations that both need a concession, and that the last tie goes to the first listed. Those are proved of the search, but not of the final plan. That an old save opens on the plan that it had. |
| Nobody stretches for nothing | Nobody goes past their first money or hours if a plan that's loved as much would spare everybody that, on a date that all have accepted. No share takes conceded money while another sibling has some of their budget left. | That money and hours are asked for only if they'd bring more than the dates alone, and that unneeded ones leave no trace in the plan. |
| Shares are fair | Nobody who pays gives more than a sibling with budget to spare, but for an odd dollar, which goes to whoever is listed first. A fare counts as giving only if all agree, and so does work, at the hourly rate. Conceded money is drawn on evenly too. | That the siblings are listed in alphabetical order. |
| Nothing that fits is set aside | The celebrations that are said to fit are just those that fit everybody's first money and hours. | |
| The shared screen shows no private answer | Until there's a result, it's told only the setup, who has a word or a new one, which round it is and who has sealed, beside the settling up below. It's given the shares just when everybody voted for that, travel doesn't count, and each share plus its owner's fare is below their budget. Those shares would be the same for any other budgets and fares that leave everybody below their budget, given the same celebration, jobs and votes. No interview, request or envelope is opened without its owner's word. | That a reload, Back or Forward never lands on a private screen, and that a half-typed figure isn't quoted on a shared one. |
| It never tells who ruled an idea out, or why | The celebration, its date and what's set aside depend only on what's possible for the family as a whole, how many love each possible idea, what each would come to with its hired help, and which rule for ties the plan goes by. They don't depend on who stood in the way, why, or who gave way. "Possible" is judged on the first answers, with the conceded dates, with all that was conceded, and with the most that could be asked. The jobs and shown shares do depend on each sibling's answers. The jobs go only by the hours and jobs that each offered, unless somebody works conceded hours. At most, the jobs and shares also go by each one's budget, fare to that celebration, votes and concessions. | That an idea that's out of reach leaves the screen as if it had never been listed. |
| The order of turns doesn't matter | In the choosing of words and in either round, two siblings in a row can swap their first turns and leave the very same state, from which every result is worked out. A later change of mind counts only if it comes before the last seal. | All 24 orders for one family, and two of them through the page. |
| Nobody can change an answer alone once all are in | Once all have answered, no first answer changes unless every envelope is unsealed. Reopening unseals them all, and forgetting a word erases that sibling's answers. | |
| Nobody can answer for another unnoticed | Nothing opens or is sealed until everybody has a word. Replacing a word erases its owner's answers. That, or a change to the setup, unseals everybody, and there's no second round or result until all have sealed again. Whoever's word is forgotten is listed as having a new one, and so is a newcomer to a family that has any word. They stay listed until they leave the family or the last envelope is sealed, which empties the list. Who really chose a word isn't known, as "What it can't hide" explains. | That a tab which has missed a new word can't seal. |
| Answers stay with their owner | When the setup changes, nobody gets answers or a word that weren't under their name, and anybody whose answers would be lost is on the list to warn of. | That the warning names nobody else. |

Drawn families of 3 to 6 also go through both rounds, and all that they're told is compared with a plain version: the celebration, the date, the jobs, the shares and each envelope. That's in rules/whole_plan.tests, and rules/model.tests does the same for what the second round asks. rules/history.tests takes a family through drawn histories of forgotten words, turns and changes of name.

These are the rules of settling up.

| Rule | Proved | Only tested |
|-|-|-|
| The bills are settled exactly | The envelopes' final shares add up to the bills, and any on the shared screen are the same ones. If the kitty figures are true and everybody makes their envelope's move, each has paid just their final share, and the kitty ends empty. **Done** adds that move to its owner's figure alone, and is refused if they're done already. | That "put in" and "take out" are the right way round, and that the party is said to be paid for only when all are done. |
| Nobody pays past their limit | No final share is negative, or more than its owner's limit leaves after their real fare. A fare and a limit start as "Settling up" says, and an open turn's figures are accepted just when the limit isn't below that start. | That a kitty figure starts at nothing. |
| Final shares are fair | They're even in the same way as planned ones, counting real fares and planned hours if all agreed. Nobody goes past their budget while another has some left, and money past a budget is drawn on evenly. | |
| A result or a gap takes a fresh seal from everybody | A turn opens just to its owner's word, when there's a plan and a bill and every bill has a payer. Each sibling seals only for themselves, and nobody can once there's a result. The last seal gives a result if the limits, less the fares, cover the bills. If they don't, it gives the gap, rounded up to $5, and unseals everybody. Adding or removing a bill, changing an amount or going round again unseals everybody too. The figures are kept in each case. Two siblings in a row can swap their first seals of a round and leave the very same state. | All 24 orders for one family, and that a tab which has missed a change is refused. |
| A correction changes no share, gap or figure | A new description or payer, with the same amount, keeps every seal, every figure and any gap. Whoever was done stays done, unless the bills that they paid now come to a different sum. So long as every bill has a payer, each turn opens with the same three figures and gap, or with the same final share, and the shares are shown or kept in the envelopes as before. | That the bill keeps its place, and that the form takes no bill without a payer. |
| The shared screen shows no figure | Until there's a result, it's told only the bills, who has sealed, and whether the last round fell short. Then it's told who is done. It's given the final shares just when everybody voted for that, travel doesn't count, and each share plus its real fare is below its owner's budget. Those shares would be the same for any other fares, budgets, limits and kitty figures that leave everybody below their budget, given the same bills, jobs and votes. | |
| The plan and the kitty keep apart | Settling up changes no answer, and so not the celebration, date or jobs. Reopening, a change to the setup and a forgotten word keep the bills, and clear every fare, limit and gap. Each sibling keeps their kitty figure, unless their word is forgotten or their name is changed or removed. Then it goes back to nothing, even if the name returns. There are never more than 30 bills, and they never come to more than a million. | The reasons that are given for refusing a bill. |

rules/kitty_history.tests takes drawn families through drawn histories of bills, corrections, turns and moves, and compares all that they're told with a plain version.

Saved answers are checked at run time, as they're read. If they have a concession that isn't small, or a limit that's below its owner's budget, the page starts afresh. Four families that earlier versions saved are opened in old_saves.tests. The compiler checks that the page's code never uses the network, and that every yes-or-no question is asked through the one function that closes it when another tab changes something. That it does close is only tested.

## What it can't hide

- A plan says something by existing. Everybody can make its date and afford to get there, and whoever has a job was willing to do it. A sibling with no job, beside one with several, may well have offered little time or turned them down. Siblings who compare envelopes can work out the remaining share. If travel counts, a sibling's own share can tell them what the others' fares come to, though not whose they are.
- A second round says that something was nearly in reach, which an idea that somebody refused outright never is. It doesn't say what, or who was short, though a private request for money can tell the family's gap to within $5. An idea that's set aside, beside a dearer one that fits with the same place and jobs, was plainly ruled out by somebody. Shares that stay in the envelopes say that travel counts, or that somebody voted no or is at their limit. Shares that are shown say that somebody voted against counting travel, and can tell whether all voted to count work. With no plan, the screen says whether any date was open to all.
- If the plan's listed price is above that of an idea that "Also fits", that idea was either loved less or needed hired help. That doesn't say for which job, or who turned it down.
- When a plan needs conceded money, a cheaper idea in the same place may show as "Set aside". That hints that somebody stretched, though not who.
- Answers are kept unencrypted in the browser's storage, so that a reload doesn't lose them, until somebody presses **Erase everything**. The secret word keeps out a curious sibling, and not one who opens the developer tools.
- The page can't tell who chose a word. It relies on the family being together for the first choosing, and on each sibling checking with whoever is named before they seal. A sibling whose own word stops working should check with all the others, since whoever replaced it could have replaced theirs too, and cleared the names by sealing every envelope.

A real kitty can't hide these either:

- Whoever holds it, or can count it or read its account, sees each move. The bills are public, so a move gives away its owner's final share, and a share that's held down to a limit gives away that limit. A box that nobody counts between turns hides the most, or somebody outside the family can hold it.
- The others may see who goes to the kitty and who doesn't. Somebody who has to take money out may have to wait until others have put theirs in, which tells them something of those moves.
- The page never sees the money. It takes each kitty figure and each **Done** on trust, so the real kitty ends empty only if they're true. What a sibling put in or took out before they left the family is in nobody's figure, and has to be squared with them by hand.
- "The limits can't cover the bills" says that the limits, less the fares, come to less than the total, and the gap tells each sibling that sum to within $5. A later round tells whether somebody gave more, and a sibling's own final share can tell them what the others gave together, though not who.
- Final shares that stay in the envelopes when the planned ones were shown say that somebody has reached their budget. Siblings who compare envelopes can work out the remaining share, as with the plan.

## Other limits

- Saving the setup, even to fix a typo, drops everybody's real fare and limit with no word of that. A sibling who doesn't enter their fare again may be asked for more.
- Respelling a name erases that sibling's kitty figure, though the warning speaks only of answers. Unless they enter it again, they're told to put that money in twice. Nor does the page mention the money of a sibling who leaves.
- A sibling whose fare is above their limit has to cover the fare before a higher limit narrows the gap, and isn't told so.
- No turn opens without a bill. So if the only bill is refunded and removed, nobody is told to take their money back.
- The plan's screen doesn't warn that one sibling could have replaced all the others' words and answers.
- A half-done setup is closed unasked by any change in another tab, even trying the example.
- A date that's typed in the setup is left out unless **Add date** is pressed. A price to hire that isn't whole, such as 650.50, goes blank if a picture is then picked, and that job can't be hired out. Neither gets a message.
- A damaged save gives the welcome screen with no message. Its answers stay in the browser's storage until another family is begun and erased.
- On a phone 320 pixels wide, a celebration's form breaks the jobs' names in the middle of words.

## The code

site/src/rules has the rules, session.stet the state, and site/src/views the screens. Start at rules/gathering.stet, which keeps the answers to itself, and rules/plan.stet, which says what a plan promises. Settling up starts at rules/settling.stet. The proofs that compare two calls are in one_plan.stet, empty_kitty.stet, corrections.stet, secrecy.stet, prospects.stet and turn_order.stet.

The page uses Stet's look, icons, dialog, toasts, combobox, avatar and text_order. It leaves out extra/data_table, since the jobs, costs and bills are short lists to read like a receipt, with no columns to sort or filter. It leaves out tabs, since the interview's steps have to be taken in order, and settling up follows the plan.
