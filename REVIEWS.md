# Reviews

## 2027-01-09, at 27dbcb5 (after rowing)

I read the rules, the state and the views, and played the released page in Chromium by mouse, keys
and emulated touch, from 240 by 320 to 1280 by 800. That took in the ticket's cases 2, 3 and 8, odd
evening numbers, a week that passes 999,999, leaving at sea, a failed save, and two tabs that cast
off together. By the rules alone I sailed 600 single evenings, 200 weeks and 149 random players. I
found no panic, no wrong purse, no third spell, and no gain of speed in the red wedge.

### Bugs

**1. On a touch screen, Row, Wear round and Pause do nothing while another finger is down.**
- Input: at 390 by 800 with touch, on evening 1, cast off and ease the sheet all the way. At 17:40,
  keep one finger on the water to steer, and tap Row with another.
- Right answer: the oars come out, and one spell is left. The ticket says that a press starts a
  spell, or else the mate says why, and holding a finger on the water is how a phone steers.
- What it did: nothing, and it said nothing. It still showed "2 spells left", at 2.7 knots. Taps on
  Wear round and Pause are lost in the same way, and so is one on Row while a finger is on the
  slider. Each tap is dropped for good, and not just held until the first finger lifts. With no
  other finger down, Row works, and a second finger can work the slider.
- I saw this with Chromium's own touch input (`Input.dispatchTouchEvent`), and not on a real phone.

**2. On some keyboard layouts, R doesn't row.** This is minor, since the button still does.
- Input: the same boat at 17:40. With a Russian or Arabic layout switched on, press the key that's
  marked R (key "к" or "ق", code KeyR). Or with Colemak, press R (key "r", code KeyS).
- Right answer: a spell starts. The ticket, the lesson and README.md give R as the key, and the
  other letter keys, W, A, S and D, are meant to work in any layout. W does in Russian.
- What it did: in Russian and Arabic, nothing, and in Russian P doesn't pause either. In Colemak, R
  eases the sheet, and the key in R's usual place pauses, so no key rows. Dvorak and Caps Lock work.

### For the owner to decide

README.md allows each of these. I tried them, and a player could mind them.

- **Oars and the red wedge** (README.md's open question). With the boat of case 2, row at 17:40 and
  turn straight upwind at 17:42. It holds 3.9 knots until 17:45. A second press then is refused, and
  it has stopped by 17:48. So a crew can row dead upwind, but can't start to. The lesson says just
  "not into the wind".
- **The mate's reason can outlast the truth.** In case 2, press R again just before 17:45. The mate
  says "We're rowing already." until after 17:47, with the oars in and a spell ready to use.
- **A boat can be stranded for good.** On evening 1, steer for the right edge just above the outer
  reef, at (1500, 700), until 19:00. No steady course then gets it off, even with oars, though the
  mate's advice when aground is to steer for darker water. In a week, that loses the load.
- **A loop that shows clear can touch.** 8 of 2,859 did, from random places and times.
- **A rival can miss the market.** Subira does on evenings 682 and 999,559, and on the second day of
  a week from 681, where it loses its load. That was 1 of my 200 weeks.
- **A failed save gives a second try.** With saves failing, cast off in a week, give up and reload.
  It's day 1 again, with 30,000. The page does warn of this.

Two tabs that cast off in the same millisecond ended with just one at sea, six times out of six. I
couldn't get Chromium to bring the page back from its cache with Back, so that's still untried.

## 2027-01-09, at 4850d1b (a second look)

I read the rules, the state, the views and most of the painting, and played the released page in
Chromium where the review above hadn't. The code is the same, so its two bugs still stand.

These all held: a browser that's killed just after casting off, a week's first evening with storage
blocked, double taps on Pause and Sail a week (at 15 sizes, neither lies under Give up or Start
another), a drag that ends off the bay, keys with the focus on the slider, 30 and 144 frames a
second, a processor slowed six times, turning a phone at sea, and leaving the chart during a replay.
I found no panic, lost save or wrong purse. Touch and high contrast were Chromium's emulation.

### Bugs

**1. In high-contrast mode, the sheet's slider can't be seen at all.**
- Input: turn on forced colors, which is what Windows' contrast themes do, and cast off on evening 1.
- Right answer: the slider, its handle and the green band show. The lesson and README.md say to trim
  by keeping the slider in the green, and it's the only way to trim by mouse or touch.
- What it did: the space above "Haul in" and "Ease out" is blank, in a light theme and a dark one.
  The keys still trim, going by the mate's words. The boats' colored dots on the orders go too, so
  "2 1 1" doesn't show whose baskets those are.

**2. A finger stops steering once a second one has touched the water and lifted.**
- Input: at 390 by 800 with touch, cast off on evening 1, and hold a finger at (20, 250). After two
  seconds, tap (60, 250) with another. Then slide the first, which never lifted, to (370, 100).
- Right answer: the boat turns toward the finger that's still pressing on the water, as README.md
  says. Without the tap it does, and is 161° off the wind three seconds later.
- What it did: it held the tap's course, 104° off the wind, and ignored the finger. So a brush of
  the other thumb takes the helm away, with no sign of that. This isn't the lost tap on a button that
  the review above found.

**3. On some phones, a pause hides how many spells are left.** This is minor.
- Input: at 360 by 700, or 568 by 320, cast off and tap Pause.
- Right answer: "2 spells left" is in view. The ticket says "I can always see how many I have left,
  on a phone too", and README.md that they're shown during a pause.
- What it did: the dialog opens scrolled down, with its heading and the count out of sight above,
  and it covers the helm's own count. You have to scroll up in it. That's so at heights of 673 to 700
  when 360 wide, and 673 to 680 when 375 wide. It's fine at 320 by 568 and 390 by 800.

**4. The last try's news stays up after Start over.** This is minor, and lasts a few seconds.
- Input: on evening 1, wait for Bahati to land at 18:52, and at once pause and choose Start over.
- Right answer: no news, since it's 17:30 again and nobody has landed.
- What it did: it still says "Bahati is in, and sells for 106,000 shillings."

**5. A key sticks down if you leave the page and come Back.** This is minor, and rare.
- Input: on a single evening, hold ←, go to another page in that tab, let go, and press Back.
  Chromium then restores the page from its cache, which the review above couldn't try.
- Right answer: the boat holds its course, since a control acts only while its key is down.
- What it did: the race went straight on, unpaused, and the boat turned a full circle with no key
  down. At sea in a week, Chromium reloaded the page instead, and the evening was rightly given up.

### For the owner to decide

- **A boat can be stranded for good in the middle of the bay.** README.md warns of that only at the
  edge. On evening 2, at 1812 by 1000, hold the pointer at (325, 616), in the gap between Changuu and
  its sandbank, until 19:05. No course then gets the boat off, and the oars are refused, while the
  mate says "Steer for darker water" until 21:00. By the rules alone, none of 72 steady courses or 40
  changing ones freed it, on evenings 2, 5 and 6. In a week, that would lose the load.
- **With storage blocked, a notice lies over a phone's helm.** At 390 by 800, tap Sound at sea. "Your
  changes couldn't be saved on this device" then covers the lower part of Row and Wear round, and
  the count of spells, until it's dismissed.
