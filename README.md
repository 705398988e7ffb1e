# When to Open the Shutters

A cooling panel for a house without air conditioning. It follows the thermometers, learns how each
room holds heat, and counts down to the caretaker's next round of opening and shutting rooms.

```
 Thu 20:00  courtyard 27.2°  street 28.8°               forecast 15.0° to 32.0°
╭ Next round ──────────────────────────────────────────────────────────────────╮
│ ╺┓    ╺━┓ ┏━┓   ┏━╸ ┏━┓      21:40 open every room                           │
│  ┃  : ╺━┫ ┗━┫ : ┗━┓ ┗━┫      10:00 shut Cedar, Roof room                     │
│ ╺┻╸   ╺━┛ ╺━┛   ╺━┛ ╺━┛      11:30 shut Jasmine, Fig, Salon                  │
│ 2 of 3 rounds made today                                                     │
╰──────────────────────────────────────────────────────────────────────────────╯
Key Room              Air  Walls Outside On return  Advice
 1  Jasmine   shut  26.0°  25.4°   27.2°     24.8°  open 21:40
 2  Cedar     shut  26.8°  26.2°   28.8°     25.5°  open 21:40
 3  Fig       shut  25.9°  25.3°   27.2°     24.5°  open 21:40
 4  Roof room shut  27.1°  26.5°   28.8°     25.6°  open 21:40
 5  Salon     shut  25.9°  25.3°   27.2°     24.8°  open 21:40
╭ Jasmine: its air responds in 22 min, its walls in 35 h ──────────────────────╮
│ 28° ⣀⣀⣀⣀⣀⣀⣀                                              ⡀⡀⠄⠂⠂⠂⠁⠁⠁⠁⠁⠁⠁⠂⠂⠂⠄⠄⠄⡀│
│          ⠁⠂⠉⠉⠑⠒⠒⠤⠤⣀⣀⡀                               ⣀⡠⠤⠤⠒⠒⠒⠒⠒⠒⠒⠒⠉⠉⠉⠉⠉⠉⠉⠉⠉⠉⠉⠉⠉│
│                ⠁⠂⠂⠄⡀⠈⠉⠉⠒⠒⠢⠤⢄⣀⣀⡀             ⢀⣀⣀⠤⠔⠒⠊⠉⠁                        │
│                      ⠁⠂⠂⠄⡀⡀   ⠈⠉⠉⠉⠒⠒⠒⠒⠒⠒⠒⠉⠉⠉⠁⠄⠂⠂⠁                            │
│ 15°                        ⠁⠁⠂⠂⠄⠄⠄⡀⡀⡀⡀⠄⠄⠄⠂⠂⠁                                 │
│     ──────━━━━━━z━━z━━z━━z━━z━━z━━z━━━━━━━━━━━━━━━━──────────────────────────│
│        ╵21:00   ╵00:00   ╵03:00   ╵06:00   ╵09:00   ╵12:00   ╵15:00   ╵18:00 │
│                              ⠒⠒ room  ⠂⠂ courtyard  ━ open  ─ shut  z asleep │
╰──────────────────────────────────────────────────────────────────────────────╯
space skip ahead (demo)  1 opened or shut Jasmine  f forecast  q quit
```

## Try it

    stet build
    tmp/main --demo

The demo is a pretend house on a July evening. Space skips ahead.

| Key | What it does |
|-|-|
| a room's key | Says that you've just opened or shut that room. Press it again to take back a slip. |
| f | Asks for the forecast: the night's low and the day's high. Enter one each day. |
| p | Marks the porter as away tonight, or brings him back, if the house has one. |
| Up, Down | Chooses the room that's charted. |
| q | Quits. |

"Walls" is an estimate, "Outside" is the air that the room would let in, and "On return" is its
projected temperature when the guests next come back.

Once a round shows NOW, it waits twenty minutes for you, or twenty from its first key if you begin
it in that time. Warm air takes an opening out of it, and bedtime or your limit ends it. A room
whose thermometer falls silent is due again if it speaks in time. A room leaves the round as its
do-not-disturb hours begin.

No opening is set under forty minutes before its shutting: twenty for you to come, and twenty for
the round. One that has shown NOW leaves once under twenty minutes remain before the last round that
could shut it in time.

Until bedtime, an open room that no later round could shut before the air turns warm is due now, if
your limit allows. That holds in your last twenty minutes, whatever was shown before, and in the
porter's for his rooms. It doesn't resume a round that you've finished. Only a room's key or p does.

A new forecast or a restart may plan afresh. A forecast always does, for every room that isn't
silent. A restart picks up the round that was saved, but forgets how it stood before a slip.

## Run it in a house

    mkdir riad
    cp example/house.json riad/
    echo "$(date -u +%FT%TZ) Roof room 27.4" >> riad/readings.log
    tmp/main riad

**house.json** is read at the start. Its times are in the computer's time zone.

| Field | Meaning |
|-|-|
| `rooms` | Each has a `key`, a `name`, and `faces`, which is `courtyard` or `street`. A room with `"bedroom": false` counts for less. It may have `do_not_disturb` hours. See below. |
| `sleep` | When the caretaker sleeps. |
| `guests_in` | From when the guests return until they go out. |
| `rounds_per_day` | The caretaker's daily limit. |
| `cool_enough` | The temperature to aim for. It's 20 °C if left out. |
| `silent_after_minutes` | How long a reading stays good. It's 15 if left out. |
| `porter` | A night porter, if there is one. See below. |

**readings.log** is written by whatever collects your thermometers. Each line is an RFC 3339 time,
then `street`, `courtyard` or a room's name, then degrees Celsius. The panel learns from its last
two weeks, so keep those if you trim it. It can't be a link to a file outside the folder.

**diary.json** is where the panel saves the keys, the forecast, the round that's due and the
porter's night off.

## What the projections go by

The forecast gives the street's low and high. Past days give the shape of the day between them, and
how the courtyard differs from the street. A past day counts only if it was like the forecast: the
street was warmer at 15:00 than at 06:00, and its swing from low to high differed from the
forecast's by at most a third of the forecast's. With no such day, the panel expects what it would
with no past readings: on both sides, the low at 06:00 and the high at 15:00.

The walls are estimated from how a room's air has moved, and a few readings can't tell cold walls
from a breeze. So for the first hour of readings after a first start, or after a gap of over an
hour, a room's walls are taken to be within 1° of the first of those readings.

## Leaving a guest alone

    { "key": "2", "name": "Cedar", "faces": "street",
      "do_not_disturb": { "from": "21:00", "until": "08:00" } }

In those hours no round opens or shuts the room, whoever's round it is. It may stand open or shut
through them, and the other rooms are planned around it. Its advice reads "do not disturb until
08:00", unless it's suspended or warm air is coming in. Its key works at any hour and counts as any
key does, since a guest may ask for air.

A room's hours are like bedtime. Its rounds are set at least twenty minutes before them, and one
that has shown NOW can be made until they begin. Only a shutting that no later round could make in
time may come later.

Like the house's other hours, they may run past midnight, and include `from` but not `until`. The
panel won't start on bad ones.

## A night porter

    "porter": {
      "on_duty": { "from": "23:30", "until": "06:30" },
      "rounds_per_night": 2,
      "rooms": ["Cedar", "Roof room", "Salon"]
    }

`rooms` are those that he can reach without waking a guest, and are all rooms if left out. The panel
won't start if any of his hours is outside the caretaker's sleep, one of his rooms isn't the
house's, or a room has the key p.

There's one plan for both men, so either may open a room that the other will shut. Only the
caretaker shuts a room that isn't the porter's. His rounds read "00:40 porter: open Cedar, Roof
room", his count is under the caretaker's, and the chart marks his hours with p. "Tonight" is his
present duty or, between duties, his next.

**The clock decides whose round it is,** since they share the room keys. A round is the porter's if
its first key comes while he's on duty, and otherwise the caretaker's, whoever pressed it. Keys
within twenty minutes of the first are still that round, whatever their room. It counts toward that
man's limit alone, asked for or not, and stays his even if the hours are edited.

**Handing over.** The end of his duty is the porter's bedtime. A due round goes when its man's hours
end. What's left is planned afresh, and costs the other man a round of his own. Neither is given a
round inside the twenty minutes of the other's.

**A night off.** After p he isn't on duty, and the panel plans afresh without him, as it does for a
forecast. The caretaker is told to shut what was left for the porter, if he still has a round for
it. If no later round could shut such a room before the air turns warm, p calls him to shut it now,
provided he's up and his limit allows. That holds in his last twenty minutes, and inside a round
that he has finished, which then resumes for the rest of its twenty minutes and costs no new one.
The mark outlasts a power cut, and lapses when that duty ends.

## Watch out

- **The day's last round doesn't wait for a guest's open room.** If it comes in that room's
  do-not-disturb hours, the room can stand open until the next day, unless you shut it unasked.
- **A renamed room is taken to be shut,** even if it keeps its key. If it's open, press its key.
- **Editing your sleep can drop p's mark.** Check that the screen still says "porter away tonight".
- **Keys that come over twenty minutes after a round's first cost another round,** even if p has
  resumed it.
- **80 columns can cut a long round or a room's advice short,** with "…". Widen the terminal to see
  the rest.

## What's proved

The proofs cover calls that return, and don't rule out a panic. They take the computer's clock, its
time zone and the dates in the log on trust. They limit what anyone can be told to do. That he's
told to shut a room in time is only tested, and so is what the screen shows.

**The rounds.** A planner proposes them, and each has to pass one filter, src/advice.stet, before
it's shown. These rules hold for the time that a round is set for or, once it's due, the present.

- A room is only to be opened now if the latest reading outside it is no warmer than its own. A
  later opening meets the same test by that room's projection, which may turn out wrong.
- No round is due in the caretaker's sleep, unless the porter is on duty then and isn't away. Such a
  round is the porter's, and has only his rooms.
- No round opens or shuts a room in its do-not-disturb hours. One that's still to come has no room
  whose hours begin in its twenty minutes.
- No room is to be opened now if the plan shuts it under twenty minutes later. In a round that's
  still to come, that's forty.
- No round has a room unless its thermometer and the one outside it have both reported lately.
- Neither man is given more rounds than his limit, counting those that the diary shows he has made.
  The caretaker's day begins twenty minutes before he wakes, and a porter's duty is all one night.
- A man is asked to finish a round only if it's his, counts for the present day or night, and is
  within his limit.
- Neither man gets a round inside the twenty minutes of the other's last round, or of one that's
  planned for the other.
- Once the diary has a round as finished, no other falls inside its twenty minutes. Only a room's
  key can resume it, or p as it marks the porter as away.
- The filter adds nothing to the plan, and drops only what those rules forbid, with two exceptions.
  It may drop a round that's set for a man's last twenty minutes, unless he has been called to it.
  It may also drop one that's within twenty minutes of an earlier one, if either is the porter's.

The chart and "On return" show the plan as it was before the filter.

**The due round.** It passes the same filter, so keeping it due breaks none of those rules. If one
of its rooms falls silent, the round keeps that room and isn't marked as finished. That lasts until
the round's time is up, its man's hours end or the room's do-not-disturb hours begin. Readings,
forecasts, p and other rooms' keys don't end it, though taking back a slip may. That the room then
comes back to the screen is only tested.

**The projections.** Each starts from its own room's latest reading, and follows the response that
was learned for that room and the air that's expected on its side. They're made afresh in every
minute in which the panel takes the time. None of this says that a projection comes true.

Given the rounds that reach a room, the code that projects it never has it open to warmer air at the
start of a ten-minute step, from the first of those rounds on. That the panel gives it the right
rounds, and uses its answer, is only tested. Until a round reaches it, as in his sleep or its
do-not-disturb hours, an open room can let in warm air.

**The readings.** A late reading doesn't replace a newer one, unless the clock has been set back.
One that's dated over a minute ahead silences its thermometer. None changes another thermometer's
latest.

**The diary.**

- A key flips its own room and no other. Nothing else in the panel changes which rooms are open, the
  rounds made, or whose they were.
- Every key is in a counted round unless it's taken back, and every counted round begins with a key.
- A round counts for just one man, the one whose time its first key came in. Forgetting old entries
  changes neither which rooms are open nor the present day's or night's count of rounds. Those
  counts are proved for any time zone within a day of UTC, by the computer's clock as the key is
  pressed.
- Only p marks the porter as away or brings him back, and it flips tonight's mark.
- A save writes the whole diary, and one that fails is never taken for done. That each change is
  followed by a save is only tested.

## What's only tested

- What feeds those rules: reading house.json, the log and the time zone, and taking the time each
  second.
- That the planner proposes rounds at all, in order, and none that the filter has to withhold.
- That NOW stays for its twenty minutes and no longer, that a room is due again once it speaks, that
  an opening leaves if no round could shut it in time, and that taking back a slip restores the
  round.
- That the rounds carry out what's projected, and so that he's told to shut a room before the air
  outside it turns warm. That includes leaving no room for the porter to shut unless he can be sent
  to shut it, having the caretaker shut it on a night off, and planning around do-not-disturb hours.
- That a man is called, until his hours end, to shut a room that no later round could.
- That an opening which is new to a due round is set forty minutes before its shutting.
- That a room joins a due round in the last minutes before its hours only for such a shutting.
- That p calls the caretaker when no later round could shut one of the porter's rooms, and not
  otherwise. The call goes through the filter, so it breaks none of the proved rules.
- That what's left of a round is planned afresh for the other man.
- That the screen shows the advice as it is, with whose round it is, both counts and "do not
  disturb", that it fits 80 by 24, and that each key reaches its room.
- Which past days count, and the limit on the walls in a record's first hour.
- Learning, the air that's expected outside, and choosing good rounds. On a simulated house with
  different physics, four days of advice leave every room over 2° cooler than keeping it shut, and a
  six-hour projection is within 1°. It hasn't been tried on a real house.
- That the open rooms, both counts of rounds, a night off and a due or finished round outlast a
  restart, and that editing the porter's hours moves no round and no night off. Saving is tried with
  a kill, a power cut or a failing disk partway through, and with a second panel.
- That old entries and readings do get dropped.

## What's checked as it runs

A temperature's range, a forecast's low against its high, that rooms have their own names and keys,
and that the porter fits the house, are checked as each is read.
