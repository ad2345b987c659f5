# Reviews

## 2027-01-09, of 32ec5a2

I read the code and its claims, and drove the built page in Chromium. I tried:

- 40 random clubs of 3 to 11 cooks, settled, with up to two removals each, against a separate model of
  the swap. Every label agreed, through 11 closed gaps and 11 that couldn't be closed.
- About 160 pairs of an exclusion and an ingredient, and a dozen ways of entering or correcting an exclusion.
- Double clicks, questions left open while another tab changes the club, and typing a date.
- Full storage, a saved club cut short, and erasing a club and getting it back from a backup.
- Printing the sheet, one label and a 70-line method. Clubs of 30 with 120 past months, and of 100,
  in which the slowest step took about 2 s.

No proved rule failed.

### Bugs, worst first

In 1 and 2, Ann brings a soup of "1 onion", Bo brings a cake with the one ingredient given, and each
loves the other's dish if it's offered.

**1. A choice of kinds gets past an exclusion if the second kind has its own amount, or an aside.**

| Ann excludes | Bo's cake lists |
|-|-|
| gluten | 200 g plain or 180 g gluten-free flour |
| gluten | 2 cups all-purpose or 1 1/2 cups almond flour |
| dairy | 1 cup whole or 3/4 cup oat milk |
| dairy | 1 cup heavy or 1 can coconut cream |
| dairy | 200 ml whole or, if you like, oat milk |
| gluten | 2 cups all-purpose (or gluten-free flour) |

- Right: the cake is hidden from Ann, and she keeps her soup. SPEC.md says that nobody receives a dish
  listing something they excluded, and README.md that "a choice is hidden if any kind in it might be".
  The page does hide "200 g plain or gluten-free flour" and "1 cup whole or ¾ cup oat milk".
- Seen: Ann's label is the cake, for every row. With the first row typed into the form, her board
  offered the cake and gave no warning.

**2. "Butter" doesn't hide "300 g almond buttercream".**

- Input: Ann excludes butter, and Bo's cake lists that line.
- Right: the cake is hidden, as it is for "vanilla buttercream". It's made with butter and isn't almond
  butter, and README.md says that what a cook types is found even inside a longer word.
- Seen: Ann's label is the cake. "Peanut buttercream" gets past butter too. Dairy hides the almond one.

**3. Two cooks can get the same name.**

- Input: settle the sample club. In one tab, edit Dev, change the name to Devi, tick "No dish this month"
  and save, leaving the question open. In a second tab, rename Grace to Devi and save. In the first,
  press "Close the gap".
- Right: the name is refused, since README.md says that no two cooks may have the same name.
- Seen: the saved club has two cooks called Devi.

### For the owner to decide

I saw each of these. They look deliberate, or could fairly be wanted, but could hurt someone.

1. **Should "Close the gap" pass along a batch that its taker didn't ask for?** The ticket makes no
   exception, but the page follows SPEC.md, and only offers to undo the circle. That was so for half of
   my random dropouts from circles of three or more. It includes a dish that the taker never sorted.
2. **Should a month be filed with the date that its labels had?** Look at the labels on March 1 without
   settling or setting the date, and start next month on March 31. The filed labels say "Frozen on
   Mar 31", so the food seems a month fresher than it is, and a filed month can't be corrected.
3. **Should rewriting a recipe ask anything?** Replace all of Farid's ingredients with "1 kg okra", and
   keep the dish's name. Its circle stays settled, and nothing says to print the label again. If another
   tab does that while the question about removing Dev is open, "Close the gap" still gives it to Amara.
4. **Should "Start next month" notice that another tab has already done so?** Leave its question open,
   and in a second tab start next month and enter Amara's new dish. Agreeing in the first erases that
   dish and files nothing, though the question said that the labels are filed first.
5. **Are the limits under "Exclusions" in README.md still acceptable?** Each of these dishes went home
   with the cook: "nut-free peanut butter" for nuts, "plain and rice flour" for gluten, "meatballs" for
   pork, "mixed nuts" for almonds, "bacon" for halal and "yogurt" for yoghurt. So did "coconut milk
   chocolate" for dairy, which may well be milk chocolate.

## 2027-01-09, a second review, of af46d1c

The code is as it was for the review above, so its bugs are still open. I drove the built page in
Chromium, looking where that review didn't. I tried:

- 100 random moves on a board that had hidden and settled dishes in its ranking, by mouse, finger, keys
  and tapping a handle. Also scrolling, double taps and a long drag on a phone, and removing a dish during its drag.
- Every caption of the replay, the results and the labels of 30 random clubs, some settled, against a
  separate model. All 213 scenes agreed.
- About 190 pairs of an exclusion and an ingredient, with choices in either order, a food that has an
  exception of its own, odd plurals, soft hyphens and other alphabets. Entering one by touch, an input method or pasting.
- Five time zones, odd dates, printing in dark mode, blocked storage, and coming Back to labels that another tab had changed.
- Odd names and addresses, and backups that have only the first version's fields, a byte order mark or extra fields.
- Thirty cooks with 20 ingredients and six families excluded each. The slowest step took under 2 s.

No proved rule failed.

### Bugs, worst first

Ann and Bo are as in the review above.

**1. A choice gets past an exclusion if the harmless kind comes first.** This isn't bug 1 above, since
it needs no second amount or aside.

| Ann excludes | Bo's cake lists |
|-|-|
| gluten | 200 g gluten-free flour (or plain) |
| gluten | 500 g gluten-free pasta, or regular |
| gluten | 2 cups almond flour or all-purpose |
| dairy | 1 cup oat milk or whole |
| dairy | 1 cup almond milk (or regular) |
| dairy | 50 g vegan butter or regular |

- Right: the cake is hidden from Ann, and she keeps her soup. README.md says that "a choice is hidden if
  any kind in it might be". The page hides each of these with its kinds the other way round, as in
  "200 g plain or gluten-free flour" and "1 cup whole or oat milk".
- Seen: Ann's label is the cake, for every row. With the first row typed into the form, her board
  offered the cake and gave no warning.

**2. "Tortillas" doesn't hide "10 corn tortillas", nor "noodles" "200 g rice noodles".**

- Input: in the sample club, edit Dev, add the exclusion "tortillas", save and go to the labels.
- Right: the enchiladas are hidden from Dev. Corn tortillas are tortillas, and SPEC.md says that nobody
  receives a dish listing an ingredient that they excluded. The exceptions in README.md are for what
  isn't the excluded food, as these aren't gluten. The page does hide "8 flour tortillas" from
  tortillas, and "rice vermicelli" from vermicelli.
- Seen: the form says that tortillas are "found only by that name". Dev's board still offers the
  enchiladas, and Dev's label is the enchiladas, with "10 corn tortillas" as its first line. Likewise
  Ann, excluding noodles, takes home Bo's "200 g rice noodles".

### For the owner to decide

I saw each of these too.

1. **Should a "Frozen on" date that's in the future, or only partly taken, get a warning?** On January 9,
   2027, type 12 28 26 in the field. The short year is dropped with no message, and the field and the
   labels say December 28, 2027. The month is filed under that date, and can't be corrected afterwards.
2. **Should labels that are left open follow the clock?** README.md says that the date is today until
   it's set. With the screen left open and the clock moved on 30 days, settling saved the old date.
3. **Should the form refuse an entry that will hide next to nothing?** "Mushroom allergy" hides mushrooms,
   but "mushroom allergies" doesn't. Nor does "celiac disease" hide flour, or "vegetarian diet" beef. Each
   is saved after a small note about "both words". "Gluten-celery" lets celery through with no such note.
4. **Should a backup be held to the form's rules?** A hand-edited one opens, with no warning, though it
   has two cooks called Amara and a dish with no ingredients, in which no exclusion can be found.
5. **Should the replay's drawing keep the end of a long name?** The form asks cooks with one name to add
   an initial, but "Christopher A" and "Christopher B" are both drawn as "Christophe…". The captions have them whole.
