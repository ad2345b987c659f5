# Reviews

## 2027-01-09, of 32ec5a2

I read the code and its claims, and drove the built page in Chromium. I tried:

- 40 random clubs of 3 to 11 cooks, settled, with up to two removals each, against a separate model of
  the swap. Every label agreed, through 11 closed gaps and 11 that couldn't be closed.
- About 160 pairs of an exclusion and an ingredient, and a dozen ways of entering or correcting an exclusion.
- Double clicks, questions left open while another tab changes the club, and typing a date.
- Full storage, a saved club cut short, and erasing a club and getting it back from a backup.
- Printing the sheet, one label and a 70-line method. Clubs of 30 with 120 past months, and of 100,
  in which the slowest step took about 2 s.

No proved rule failed.

### Bugs, worst first

In 1 and 2, Ann brings a soup of "1 onion", Bo brings a cake with the one ingredient given, and each
loves the other's dish if it's offered.

**1. A choice of kinds gets past an exclusion if the second kind has its own amount, or an aside.**

| Ann excludes | Bo's cake lists |
|-|-|
| gluten | 200 g plain or 180 g gluten-free flour |
| gluten | 2 cups all-purpose or 1 1/2 cups almond flour |
| dairy | 1 cup whole or 3/4 cup oat milk |
| dairy | 1 cup heavy or 1 can coconut cream |
| dairy | 200 ml whole or, if you like, oat milk |
| gluten | 2 cups all-purpose (or gluten-free flour) |

- Right: the cake is hidden from Ann, and she keeps her soup. SPEC.md says that nobody receives a dish
  listing something they excluded, and README.md that "a choice is hidden if any kind in it might be".
  The page does hide "200 g plain or gluten-free flour" and "1 cup whole or ¾ cup oat milk".
- Seen: Ann's label is the cake, for every row. With the first row typed into the form, her board
  offered the cake and gave no warning.

**2. "Butter" doesn't hide "300 g almond buttercream".**

- Input: Ann excludes butter, and Bo's cake lists that line.
- Right: the cake is hidden, as it is for "vanilla buttercream". It's made with butter and isn't almond
  butter, and README.md says that what a cook types is found even inside a longer word.
- Seen: Ann's label is the cake. "Peanut buttercream" gets past butter too. Dairy hides the almond one.

**3. Two cooks can get the same name.**

- Input: settle the sample club. In one tab, edit Dev, change the name to Devi, tick "No dish this month"
  and save, leaving the question open. In a second tab, rename Grace to Devi and save. In the first,
  press "Close the gap".
- Right: the name is refused, since README.md says that no two cooks may have the same name.
- Seen: the saved club has two cooks called Devi.

### For the owner to decide

I saw each of these. They look deliberate, or could fairly be wanted, but could hurt someone.

1. **Should "Close the gap" pass along a batch that its taker didn't ask for?** The ticket makes no
   exception, but the page follows SPEC.md, and only offers to undo the circle. That was so for half of
   my random dropouts from circles of three or more. It includes a dish that the taker never sorted.
2. **Should a month be filed with the date that its labels had?** Look at the labels on March 1 without
   settling or setting the date, and start next month on March 31. The filed labels say "Frozen on
   Mar 31", so the food seems a month fresher than it is, and a filed month can't be corrected.
3. **Should rewriting a recipe ask anything?** Replace all of Farid's ingredients with "1 kg okra", and
   keep the dish's name. Its circle stays settled, and nothing says to print the label again. If another
   tab does that while the question about removing Dev is open, "Close the gap" still gives it to Amara.
4. **Should "Start next month" notice that another tab has already done so?** Leave its question open,
   and in a second tab start next month and enter Amara's new dish. Agreeing in the first erases that
   dish and files nothing, though the question said that the labels are filed first.
5. **Are the limits under "Exclusions" in README.md still acceptable?** Each of these dishes went home
   with the cook: "nut-free peanut butter" for nuts, "plain and rice flour" for gluten, "meatballs" for
   pork, "mixed nuts" for almonds, "bacon" for halal and "yogurt" for yoghurt. So did "coconut milk
   chocolate" for dairy, which may well be milk chocolate.
