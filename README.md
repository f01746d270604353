# A Party We Can All Afford

Siblings planning their parents' fiftieth anniversary pass one device around, say in private what they can really manage, and get one plan that fits everybody. It's a web page with no server, written in Stet. Stet's pages are experimental, and this one has been tried only in Chromium.

    stet run --watch    # serves it at http://127.0.0.1:8080, and needs Node 22.15 or later
    stet prove
    stet test

To see it all in a minute, press **Try an example family**. To use it for real:

1. **Together,** name the siblings, and adjust the dates and the possible celebrations.
2. **Each in turn,** answer questions about wishes, dates, travel, money, jobs and fairness, and seal them with a secret word. A dark screen is private, and a light one is for everybody.
3. **If a small concession would help,** everybody takes a second turn, even those who are asked nothing.
4. **Together,** see the celebration, its date, its cost and who does what. Each share is in its owner's envelope.

## Where the brief was open

- **Are shares private?** Yes, since a share that's held down to a limit gives that limit away. The shared screen has them only if everybody votes for that and nobody is at their limit.
- **Does "if all agree" cover travel, or only work?** There's a vote on each. A fare always comes out of the traveler's own limit, and lowers their share only if all agree.
- **Which plan is best?** Of those that fit, it's the one that most siblings love, and then the one with the lower listed price. The date is the nearest to the anniversary that suits all. Jobs are hired out only when the family can't cover them, and go first to those who'd do them gladly, and then as evenly as they can.
- **What's a small concession?** Up to 15% more money, two more hours, or a date that was marked "at a pinch". A yes lapses unless it makes a plan possible or brings a better-loved one, and extra money covers only the gap. When a date has to be conceded, money and hours are asked for and used only if they bring more than the date would alone.
- **Which celebrations "also fit"?** Those that fit on the plan's date, within everybody's first money and hours. One that would need conceded money or hours is "set aside".
- **Can answers be changed?** Until the last envelope is sealed. After that, or after a change to the setup, there's no new result until everybody has sealed again, so nobody can probe for the others' limits alone.

There can be 3 to 6 siblings, 8 dates, and 8 celebrations with 5 jobs each. Money is in whole dollars, euros or pounds, up to a million, and an odd dollar goes by alphabetical order.

## The rules, and how they're checked

The rules are plain functions in site/src/rules. The proofs are about those, and cover calls that return. All that's drawn, and the handlers that carry answers from a form to the rules, are only tested.

| Rule | Proved | Only tested |
|-|-|-|
| Shares add up exactly | In any plan they add up to the celebration's price plus its hired help, and none is negative. | That the screens show those figures. |
| Nobody gives more than they offered | A share plus a fare is within that sibling's budget, and their jobs within their hours, plus whatever they conceded. So are the figures put in their envelope. No plan has a job, a date, a place or a celebration that they refused. | That the screens show those figures. |
| The best plan is found | The search finds a celebration whenever one fits, and none that fits has more hearts. | Judging what fits and counting the hearts, which the proofs share with the code, and that the final plan is the most loved. They're compared with a plain search on random families. That a tie goes to the cheaper. |
| Nobody stretches for nothing | Nobody goes past their first money or hours if a plan with as many hearts fits without anybody doing so, on a date that all have accepted. | That money and hours are asked for only if they'd bring more than the dates alone, and that unneeded ones leave no trace in the plan. |
| Nothing that fits is set aside | The shared screen is given the name of every celebration that fits on the plan's date, within everybody's first money and hours. | That it's given no others, and how it labels them. |
| The shared screen keeps secrets | During the first round, all it's told of the answers is who has sealed theirs. It's given the shares only if everybody voted for that and each is below its owner's budget. Sealed answers and envelopes open only if the secret word's hash matches. | That it's the same whoever ruled an idea out, and for whatever reason, and whoever gave way. What it's given has no field for a reason or an answer. |
| The order of turns doesn't matter | In either round, swapping two siblings' consecutive turns leaves the very same state, from which every result is worked out. | All 24 orders for one family, and two of them through the page. |
| Shares are fair | The function that splits a cost leaves no payer more than a dollar above somebody who has room to spare. Travel and work earn no credit unless all agree. | That it's given the right limits and credits. |
| Concessions are small | Nobody is asked for more than 15%, two hours, or a date that they didn't mark "at a pinch". | That a second round is held just when it would help, that a yes from all is enough, and that a yes to a date lapses if it isn't needed. |

The compiler also checks that the page's code never uses the network.

## What it can't hide

- A plan says something by existing. Everybody can make its date, whoever has a job was willing to do it, and shares that are shown can reveal who pays to travel, as the vote on them warns. Siblings who compare envelopes can work out the remaining share.
- Answers are kept unencrypted in the browser's storage, so that a reload doesn't lose them, until somebody presses **Erase everything**. The secret word keeps out a curious sibling, and not one who opens the developer tools, or takes the others' turns for them.

## The code

site/src/rules has the rules, session.stet the state, and site/src/views the screens. Start at rules/gathering.stet, which keeps the answers to itself, and rules/plan.stet, which says what a plan promises.

The page uses Stet's look, icons, dialog, toasts, combobox and avatar. It leaves out extra/data_table, since the jobs and costs are short lists to read like a receipt, with no columns to sort or filter. It leaves out tabs, since the interview's steps have to be taken in order.
