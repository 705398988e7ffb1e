# When to Open the Shutters

This is a cooling panel for the caretaker of a house without air conditioning, who wants the
bedrooms cool when the guests return. It follows the house's thermometers, learns how each room
holds heat, and counts down to the next time that rooms should be opened or shut. It runs in a
terminal. On this page, "you" are the caretaker.

```
 Thu 20:00  courtyard 27.2°  street 28.8°               forecast 15.0° to 32.0°
╭ Next round ──────────────────────────────────────────────────────────────────╮
│ ╺┓    ╺━┓ ┏━┓   ┏━╸ ┏━┓      21:40 open every room                           │
│  ┃  : ╺━┫ ┗━┫ : ┗━┓ ┗━┫      10:00 shut Cedar, Roof room                     │
│ ╺┻╸   ╺━┛ ╺━┛   ╺━┛ ╺━┛      11:30 shut Jasmine, Fig, Salon                  │
│ 2 of 3 rounds made today                                                     │
╰──────────────────────────────────────────────────────────────────────────────╯
Key Room              Air  Walls Outside On return  Advice
 1  Jasmine   shut  26.0°  25.4°   27.2°     24.8°  open 21:40
 2  Cedar     shut  26.8°  26.2°   28.8°     25.5°  open 21:40
 3  Fig       shut  25.9°  25.3°   27.2°     24.5°  open 21:40
 4  Roof room shut  27.1°  26.5°   28.8°     25.6°  open 21:40
 5  Salon     shut  25.9°  25.3°   27.2°     24.8°  open 21:40
╭ Jasmine: its air responds in 22 min, its walls in 35 h ──────────────────────╮
│ 28° ⣀⣀⣀⣀⣀⣀⣀                                              ⡀⡀⠄⠂⠂⠂⠁⠁⠁⠁⠁⠁⠁⠂⠂⠂⠄⠄⠄⡀│
│          ⠁⠂⠉⠉⠑⠒⠒⠤⠤⣀⣀⡀                               ⣀⡠⠤⠤⠒⠒⠒⠒⠒⠒⠒⠒⠉⠉⠉⠉⠉⠉⠉⠉⠉⠉⠉⠉⠉│
│                ⠁⠂⠂⠄⡀⠈⠉⠉⠒⠒⠢⠤⢄⣀⣀⡀             ⢀⣀⣀⠤⠔⠒⠊⠉⠁                        │
│                      ⠁⠂⠂⠄⡀⡀   ⠈⠉⠉⠉⠒⠒⠒⠒⠒⠒⠒⠉⠉⠉⠁⠄⠂⠂⠁                            │
│ 15°                        ⠁⠁⠂⠂⠄⠄⠄⡀⡀⡀⡀⠄⠄⠄⠂⠂⠁                                 │
│     ──────━━━━━━z━━z━━z━━z━━z━━z━━z━━━━━━━━━━━━━━━━──────────────────────────│
│        ╵21:00   ╵00:00   ╵03:00   ╵06:00   ╵09:00   ╵12:00   ╵15:00   ╵18:00 │
│                              ⠒⠒ room  ⠂⠂ courtyard  ━ open  ─ shut  z asleep │
╰──────────────────────────────────────────────────────────────────────────────╯
space skip ahead (demo)  1 opened or shut Jasmine  f forecast  q quit
```

## Try it

    stet build
    tmp/main --demo

The demo is a pretend house on a July evening, and Space skips ahead in time.

| Key | What it does |
|-|-|
| A room's key | It says that you've just opened or shut that room. Press it again at once to take back a slip. |
| f | It asks for the forecast, which is the night's low and the day's high. Enter one each day. |
| Up, Down | They choose the room that's charted. |
| q | It quits. |

In the table of rooms, "Walls" is an estimate, and "Outside" is the air that the room would let in.
"On return" is the room's projected temperature when the guests next come back.

## Run it in a house

The panel works from one folder, which has a description of the house and a log of readings. After
`stet build`, these commands set up the example house, log a reading from each of its seven
thermometers, and start the panel.

    mkdir riad
    cp example/house.json riad/
    now=$(date -u +%FT%TZ)
    for side in street courtyard; do echo "$now $side 22.0"; done >> riad/readings.log
    for room in Jasmine Cedar Fig "Roof room" Salon; do echo "$now $room 27.0"; done >> riad/readings.log
    tmp/main riad

There's no advice without a forecast, so press f, type 16 and Enter, and then type 33 and Enter. The
panel now shows a plan, which depends on the time of day. At 22:02 it begins with "now open every
room". The plan goes when those readings are fifteen minutes old, so in a real house something has
to keep adding to the log.

**house.json** is read when the panel starts. Its hours are in the computer's time zone. They may
run past midnight, and they include `from` but not `until`. The panel won't start on bad ones.

| Field | Meaning |
|-|-|
| `rooms` | Each room has a `key`, a `name` and the side that it `faces`, which is `courtyard` or `street`. One with `"bedroom": false` counts for less. |
| `sleep` | These are the hours in which you sleep. |
| `guests_in` | These hours run from when the guests return until they go out. |
| `rounds_per_day` | This is how many times a day you'll go round the house, at most. |
| `cool_enough` | This is the temperature to aim for. It's 20 °C if you leave it out. |
| `silent_after_minutes` | This is how long a reading stays good. It's 15 if you leave it out. |

**readings.log** is written by whatever collects your thermometers' readings. Each line has an RFC
3339 time, then `street`, `courtyard` or a room's name, and then degrees Celsius. The panel learns
from the last two weeks, so keep those if you trim it. It can't be a link to a file outside the
folder.

**diary.json** is where the panel saves what you've told it and what it has asked of you, so that it
can carry on after a power cut.

## Following the advice

**A round** is one trip through the house to open or shut some rooms. Press each room's key as you
go. Keys within twenty minutes of the first count as one round, and your day's count begins twenty
minutes before you wake.

**NOW** replaces the countdown when a round is due. The round waits twenty minutes for you, or
twenty from its first key if you begin it in that time. Bedtime or your daily limit ends it sooner,
and an opening leaves it if the air outside turns warm. A new forecast has the panel plan afresh,
and so may a restart.

**A thermometer is silent** when its latest reading is too old. A room gets no advice while its own
thermometer, or the one outside it, is silent. If it was in a due round, it's due again if the
thermometer reports in that round's time.

**An airing is planned to last at least forty minutes,** which is twenty for you to come and twenty
for the round. If you're late, the opening is dropped once under twenty minutes remain before the
last round that could shut the room in time.

**You may be called just before bedtime.** If no later round could shut an open room before the air
turns warm, it's due at once, provided that your limit allows. That doesn't call you back to a round
that you've just finished.

## Leaving a guest alone

A room can have hours in which it isn't to be disturbed.

    { "key": "2", "name": "Cedar", "faces": "street",
      "do_not_disturb": { "from": "21:00", "until": "08:00" } }

In those hours no round opens or shuts it. It may stand open or shut through them, and the other
rooms are planned around it. Its advice reads "do not disturb until 08:00", unless a thermometer is
silent or warm air is coming in. Its key still works and counts as usual, since a guest may ask for
air.

The room's rounds are set at least twenty minutes before its hours, and one that has shown NOW can
be made until they begin. Only a shutting that no later round could make in time may come later.

## A night porter

If a porter can make rounds while you sleep, add him to house.json.

    "porter": {
      "on_duty": { "from": "23:30", "until": "06:30" },
      "rounds_per_night": 2,
      "rooms": ["Cedar", "Roof room", "Salon"]
    }

His `rooms` are those that he can reach without waking a guest. If you leave them out, he has them
all. The panel won't start if any of his hours is outside your sleep, if one of his rooms isn't the
house's, or if a room has the key p.

There's one plan for both of you, so either may open a room that the other will shut. His rounds
read "00:40 porter: open Cedar, Roof room", his count is under yours, and the chart marks his hours
with p. They work as yours do, with the end of his duty for bedtime.

**The clock decides whose round it is,** since you share the room keys. A round is his if its first
key comes while he's on duty, and otherwise it's yours, whoever pressed the key. Neither of you is
given a round inside the twenty minutes of the other's. What's left undone when one man's hours end
is planned afresh, and costs the other a round of his own.

**Press p to give him the night off,** and again to bring him back. It applies to his present duty
or, between duties, to his next. The mark outlasts a power cut, and lapses when that duty ends. The
panel plans afresh, and tells you to shut what was left for him if you still have a round for it.

If no later round could shut one of those rooms in time, p calls you to shut it now, provided that
you're up and your limit allows. If you've just finished a round, p resumes it for the rest of its
twenty minutes, which costs no new one.

## What the projections go by

The forecast gives the street's low and high. Past days give the shape of the day between them, and
how the courtyard differs from the street. A past day counts only if it was like the forecast. The
street must have been warmer at 15:00 than at 06:00, and its swing from low to high must have been
within a third of the forecast's. With no such day, the panel expects the low at 06:00 and the high
at 15:00, on both sides.

The walls are estimated from how a room's air has moved, and a few readings can't tell cold walls
from a breeze. So for the first hour of readings after a first start, or after a gap of over an
hour, a room's walls are taken to be within 1° of the first of those readings.

## Watch out

- **The panel hasn't been tried on a real house.**
- **An open room can let in warm air until a round reaches it,** as while you sleep or a guest
  isn't to be disturbed.
- **The day's last round doesn't wait for a guest's open room.** If that round comes in the room's
  do-not-disturb hours, the room can stand open until the next day, unless you shut it unasked.
- **A renamed room is taken to be shut,** even if it keeps its key. If it's open, press its key.
- **Editing your sleep can drop p's mark.** Check that the screen still says "porter away tonight".
- **Keys that come over twenty minutes after a round's first cost another round,** even if p has
  resumed it.
- **80 columns can cut a long round or a room's advice short,** with "…". Widen the terminal to see
  the rest.

## What's proved

The compiler proves these rules for every house and every run of readings and keys. They limit what
anyone can be told to do, and they don't promise that the advice is good. They hold for the time
that a round is set for or, once it's due, for the present.

- **You're never told to let in warm air.** A room is to be opened now only if the latest reading
  outside it is no warmer than its own. A later opening goes by the room's projection, which may
  turn out wrong.
- **You're never given a round in your sleep.** A round in those hours is the porter's. He gets one
  only while he's on duty and not away, and only for his own rooms.
- **Neither of you is given more rounds than his limit,** counting those already made. Each round
  counts for just one of you, and neither gets a round inside the twenty minutes of the other's.
- **A silent thermometer suspends its rooms' advice.** A due round keeps such a room until the
  round's time is up, its man's hours end or the room's do-not-disturb hours begin. Taking back a
  slip may also drop it.
- **A guest isn't disturbed.** No round has a room in its do-not-disturb hours, and none that's still to
  come is set under twenty minutes before them.
- **An opening isn't undone at once.** No room is to be opened now if the plan shuts it under twenty
  minutes later. For a round that's still to come, that's forty.
- **A finished round stays finished.** Once the panel has it as finished, nobody is sent out again
  in its twenty minutes, unless a room's key or p resumes it.
- **The check that enforces these rules adds nothing to the plan.** It drops only what they forbid,
  a round that's too near the end of a man's hours, or one that's too near another when either is
  the porter's.
- **Your record is kept.** A key flips its own room and no other, nothing else changes the open
  rooms or the rounds made, and only p marks the porter as away. Forgetting old keys changes neither
  the open rooms nor today's and tonight's counts. A failed save is never taken for done.
- **Each projection is its own room's.** It starts from that room's latest reading, and is made
  afresh each minute. A late reading doesn't replace a newer one, unless the clock has been set
  back.

The proofs have limits. They don't rule out a crash or a hang. They take the computer's clock and
the dates in the log on trust, and the counts assume a time zone within a day of UTC. The chart and
"On return" show the plan as it was before the check.

## What's only tested

- **That you're told to shut a room before the air turns warm is only tested.** So are the calls
  just before bedtime and after p, and that no room is left for a porter who can't shut it.
- **The quality of the advice** is tested on a simulated house with different physics. Four days of
  advice leave every room over 2° cooler than keeping it shut, and a six-hour projection is within
  1°. Learning, the choice of past days and the walls' estimate are only tested too.
- **The timing of a due round** is tested against a separate, plain model, through random days of
  keys, slips, silences and restarts. That covers how long NOW waits, which rooms join and leave it,
  and handing over between you and the porter.
- **Saving and restarting** are tested with kills, power cuts, a failing disk, a second panel and
  edited hours. That every change gets saved, and that old records get dropped, is only tested.
- **The screen, the keys and the files** are tested by running the whole program. That covers
  reading house.json, the log and the clock, showing the advice as it is, and fitting 80 by 24.

Temperatures, forecasts and house.json are checked as they're read, and a bad one is refused.
AGENTS.md has a map of the code for programmers, and NOTES.md has the finer rules.
