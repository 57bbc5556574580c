# Reviews

## 2027-01-09, at 27dbcb5 (after rowing)

I read the rules, the state and the views, and played the released page in Chromium by mouse, keys
and emulated touch, from 240 by 320 to 1280 by 800. That took in the ticket's cases 2, 3 and 8, odd
evening numbers, a week that passes 999,999, leaving at sea, a failed save, and two tabs that cast
off together. By the rules alone I sailed 600 single evenings, 200 weeks and 149 random players. I
found no panic, no wrong purse, no third spell, and no gain of speed in the red wedge.

### Bugs

**1. On a touch screen, Row, Wear round and Pause do nothing while another finger is down.**
- Input: at 390 by 800 with touch, on evening 1, cast off and ease the sheet all the way. At 17:40,
  keep one finger on the water to steer, and tap Row with another.
- Right answer: the oars come out, and one spell is left. The ticket says that a press starts a
  spell, or else the mate says why, and holding a finger on the water is how a phone steers.
- What it did: nothing, and it said nothing. It still showed "2 spells left", at 2.7 knots. Taps on
  Wear round and Pause are lost in the same way, and so is one on Row while a finger is on the
  slider. Each tap is dropped for good, and not just held until the first finger lifts. With no
  other finger down, Row works, and a second finger can work the slider.
- I saw this with Chromium's own touch input (`Input.dispatchTouchEvent`), and not on a real phone.

**2. On some keyboard layouts, R doesn't row.** This is minor, since the button still does.
- Input: the same boat at 17:40. With a Russian or Arabic layout switched on, press the key that's
  marked R (key "к" or "ق", code KeyR). Or with Colemak, press R (key "r", code KeyS).
- Right answer: a spell starts. The ticket, the lesson and README.md give R as the key, and the
  other letter keys, W, A, S and D, are meant to work in any layout. W does in Russian.
- What it did: in Russian and Arabic, nothing, and in Russian P doesn't pause either. In Colemak, R
  eases the sheet, and the key in R's usual place pauses, so no key rows. Dvorak and Caps Lock work.

### For the owner to decide

README.md allows each of these. I tried them, and a player could mind them.

- **Oars and the red wedge** (README.md's open question). With the boat of case 2, row at 17:40 and
  turn straight upwind at 17:42. It holds 3.9 knots until 17:45. A second press then is refused, and
  it has stopped by 17:48. So a crew can row dead upwind, but can't start to. The lesson says just
  "not into the wind".
- **The mate's reason can outlast the truth.** In case 2, press R again just before 17:45. The mate
  says "We're rowing already." until after 17:47, with the oars in and a spell ready to use.
- **A boat can be stranded for good.** On evening 1, steer for the right edge just above the outer
  reef, at (1500, 700), until 19:00. No steady course then gets it off, even with oars, though the
  mate's advice when aground is to steer for darker water. In a week, that loses the load.
- **A loop that shows clear can touch.** 8 of 2,859 did, from random places and times.
- **A rival can miss the market.** Subira does on evenings 682 and 999,559, and on the second day of
  a week from 681, where it loses its load. That was 1 of my 200 weeks.
- **A failed save gives a second try.** With saves failing, cast off in a week, give up and reload.
  It's day 1 again, with 30,000. The page does warn of this.

Two tabs that cast off in the same millisecond ended with just one at sea, six times out of six. I
couldn't get Chromium to bring the page back from its cache with Back, so that's still untried.
