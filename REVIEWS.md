# Reviews

## 2027-01-08, at 8f3995d

**Tried.** The built panel at 80 by 24, with odd keys, long names, bad hours, 40 rooms, a year's
log, stuck and wild thermometers, links, a second panel, a log that's replaced or cut mid-line, and
a diary that's cut short. Random houses with a porter and do-not-disturb hours: over 150 on the
pretend house for three days each, and about 2,800 evenings of keys, slips, p and restarts. Nothing
panicked or lost a key. Each case below was then seen through the real main.

The cases use the example house and a forecast of 16° to 33°. In the *late house* the caretaker
sleeps from 01:00 until 14:00. *With a porter* is README.md's, on duty for those hours with a limit
of 1.

### Bugs

**1. He's told to open a room, and to shut it again the moment that he has.**
- Input: the late house, with no past readings. At 00:32 the rooms are shut and at 27.0°, and it's
  21.0° on both sides. He does as he's told, and presses 1, 2, 3, 4 and 5.
- Right: no opening is due. His last round can be set for 00:40, and NOTES.md says that an opening
  leaves a due round if the air would turn warm before any round could shut it, and that "no round
  could until twenty minutes after this one begins".
- Seen: "now open every room" and "00:40 shut every room". After the keys, still at 00:32, it says
  "now shut every room", and he has spent a round. If he presses only 1, it says "now shut
  Jasmine", and the other four openings vanish.
- It's the same if NOW first showed at 00:15 and he comes at 00:33, and for Jasmine and Fig with a
  porter. It also happens before do-not-disturb hours. Give Cedar 21:00 until 11:00 in the example
  house, with those readings at 20:42. The panel says "now open every room" and "20:50 shut Cedar",
  and key 2 turns Cedar's advice straight to "shut now".

**2. After dull days, the courtyard is projected about 10° wrong, and its rooms are left open for
the next day's heat.**
- Input: the late house, first started at 22:01 on two days of readings, five minutes apart. The
  street has run smoothly between 21.5° at 03:00 and 24.5° at 15:00, the courtyard has always been
  2.0° cooler than it, and the rooms are at 27.0°.
- Right: a courtyard of about 14° to 31°, and "00:40 shut every room". That's what the panel gives
  if the street ran from 14.5° to 31.5°, with the same 2.0° between them. The courtyard has never
  been further than that from the street, and NOTES.md leaves no room open at bedtime if the air
  will be warmer before he wakes.
- Seen: Jasmine's chart has the courtyard falling to about 6°, and "On return" is 21.3° where the
  other history gives 26.7°. The 00:40 round shuts only Cedar and Roof room. Jasmine, Fig and Salon
  are to stand open until 21:00, through his sleep and a 33° day. Nothing flags the courtyard's
  projection.
- In the example house, with the courtyard 2.0° warmer than the street, it's projected to reach
  about 45°, and its rooms are to be shut at 23:10 for the night.

**3. A longer room name cuts the time off "do not disturb until 08:00".**
- Input: Cedar has 21:00 until 08:00, and Jasmine is named "Jasmine Suite". It's 22:03, at 80 by 24.
- Right: "do not disturb until 08:00". The ticket gives those words, and says that the screen still
  fits 80 by 24 with five rooms, as does rule 15. Nothing limits a name's length.
- Seen: "do not disturb until 0…". With "Orange Blossom" it's "do not disturb until …".

### For the owner to decide

NOTES.md or README.md allows each of these. The first five leave a room open to the morning's heat,
and the screen just gives a later time for shutting it.

- **Should a forecast cancel a shutting in his last twenty minutes?** In the late house, every room
  is open, and "now shut every room" has shown since 00:41. Entering the same forecast at 00:52
  turns that into "14:00 shut every room". It cancels p's call in the ticket's case 7 too.
- **Should p's call wait for a silent room?** In case 7, the street is silent when p is pressed, so
  he's called only for Salon, and shuts it. The street speaks at 00:53, while he's still up and in
  that round. Cedar and Roof room get "shut 14:00".
- **Should the last round wait for an open room that's silent?** In the late house with a porter,
  Cedar is silent at 09:55, when he's told to shut Roof room and Salon, and does. It speaks at
  09:58, and gets "shut 14:00".
- **Should a shutting be set for just before do-not-disturb hours?** This is NOTES.md's open
  question. If Cedar is open and has 20:55 until 11:00, its shutting is set for 20:50, though 20:30
  was free. NOW lasts five minutes, and then it's "11:00 shut Cedar". On the pretend house, a
  caretaker who took up to seventeen minutes to answer missed one such shutting three days running.
- **Should a guest's request use up the porter's last round?** In the late house with a porter,
  Cedar is open in its hours of 21:00 until 08:00, and he's to shut it at 09:50. Fig's key is
  pressed at 02:00, and that becomes "14:00 shut Cedar, Fig".
- **Should a round that p resumes always be free?** The ticket and README.md say that it costs no
  new round. If its first key was at 00:25, p comes at 00:44 and he shuts the rooms at 00:46, the
  count goes from 1 to 2.
- **Should one key on a fast clock lose the day's count?** After two rounds, a key is pressed while
  the clock is a month fast. Once it's set right, the count is "1 of 3", so he can be sent on more
  rounds than his limit.

## 2027-01-08, a second look, at 8e696d0

The program is as it was for the review above, so its bugs stand, and aren't repeated here.

**Tried.** Mostly the learning and the weather: rainy days, storms, sun on a thermometer, stray
readings, short records and gaps. In 82 ten-day runs with other physics, changing weather and coarse
thermometers, every room ended cooler than if it had stayed shut. Also time zones, the night that
the clocks go back, the log's time formats, edits to house.json, extreme settings, letters as room
keys, a held key, pasting, resizing, a hangup, and 20 rooms with their own do-not-disturb hours.
Nothing panicked. Each case below was seen through the real main.

The example house, the late house and the forecast of 16° to 33° are as above. Past readings are
five minutes apart, with the rooms at 27.0°.

### Bugs

**1. After wet days, the night's low is projected for midday, and the day's high for the night.**
- Input: the example house, first started at 22:02 on two days of readings. Both sides have been at
  23.0°, but for rain that held them at 19.0° from 10:00 until 18:00.
- Right: open now and shut at about 10:00, which is what it says if those days were a flat 23.0°.
  He entered 16 as "Night's low" and 33 as "Day's high".
- Seen: the chart has the air rising to about 33° by 07:00, and at about 16° from 10:00 until 18:00.
  The rounds are "now open every room", "23:10 shut every room", "10:00 open every room" and "17:50
  shut every room". So the house is shut for the cool night. "On return" is 20.9°, where the flat
  days give 25.8°. Nothing flags the projection.
- In the late house, let both sides have been at 20.0°, and at 23.0° from 16:00 until 23:00. Then
  it's "now open every room" and "15:50 shut every room", so they stand open through his sleep and
  the heat of a 33° day.

**2. An hour of sun on the street's thermometer leaves the courtyard's rooms open all day.** This
may share a cause with bug 2 above, but it needs no change of weather, and two weeks don't cure it.
- Input: the late house, first started at 00:12 on two weeks of readings. Each day the street has
  run smoothly from 16° at 06:00 to 33° at 15:00, and the courtyard from 16° to 31°. From 15:00
  until 16:00 the street reads 12° too high. He opens every room, as he's told.
- Right: "00:40 shut every room". The courtyard has reached 31° on all fourteen days, the forecast
  is for another such day, and NOTES.md leaves no room open at bedtime if the air will be warmer
  before he wakes. Started at 22:02, that's what the panel says if there was no sun.
- Seen: the courtyard is projected to reach only about 25°. At 00:40 it's "now shut Cedar, Roof
  room", and Jasmine, Fig and Salon are to stand open until 00:40 the next night.
- With two days of readings and no sun, one stray line of `street 45.0` at yesterday's 15:00 also
  leaves those three out of the 00:40 round.

**3. After a gap in the readings, he's told to shut out the cool night twenty minutes after he let
it in.**
- Input: the example house, running since 16:45 with a reading every ten minutes, the rooms at 27.0°
  and both sides at 19.0°. There's none between 21:20 and 22:50, as in a power cut. At 22:50 he
  opens every room, as he's told. A breeze takes them to 24.0° at 23:00 and 22.8° at 23:10, when
  it's 18.9° and 18.8° outside.
- Right: they stay open. The air outside is 4° cooler and falling. With no gap, the same readings
  give walls of 27.2° and "10:00 shut every room".
- Seen: at 23:10, "Walls" is 17.5°, which is colder than any thermometer has read, and it says "now
  shut every room". That costs a round and the night's airing, since he's asleep by 23:30.
- It's the same on a first start at 22:45, even if the rooms only fall to 24.5° and 23.1°.

**4. Editing the caretaker's hours can bring back a porter who's away.**
- Input: the caretaker sleeps from 07:00 until 15:00, and README.md's porter is on duty from 08:00
  until 15:00. At 06:02 it's 17.0° outside. Someone presses p and quits, moves the sleep to 08:00
  until 16:00, and starts the panel again.
- Right: "porter away tonight". NOTES.md says that "p marks one night, even if the hours are then
  edited", and rule 10 never sends him out on a night that he's away.
- Seen: "porter: 0 of 2 tonight", "now open every room" and "09:30 porter: shut Cedar, Roof room,
  Salon". Nobody will be there to shut them.

**5. The round that's due loses a room at 80 by 24, to make way for tomorrow's rounds.**
- Input: the example house, with no past readings, and Cedar and Roof room open since the day
  before. At 22:32 the rooms are at 27.0°, the street at 29.0° and the courtyard at 22.0°.
- Right: "now open Jasmine, Fig, Salon; shut Cedar, Roof room", as it shows at 22:02, when there are
  only two later rounds. Rule 15 says that the screen fits with five rooms.
- Seen: "now open Jasmine, Fig, Salon; shut Cedar, …", above three later rounds in full, the last of
  them nearly a day off. Only Roof room's own row says to shut it, though warm air is coming in.

### For the owner to decide

- **Should the day's last round open the house in an afternoon shower?** He has made two rounds, and
  at 16:02 it's 19.0° on both sides. He's told "now open every room", and does. At 18:02 it's 29.0°
  again and the rooms are at 25.0°, and each has "shut 09:30, warm air in". In the ten-day runs, a
  room stood open to air that was up to 4° warmer.
- **Should a NOW to shut rooms last until bedtime?** In the late house, warm air brings on "now shut
  every room" at 00:31. At 00:52 he's still up and has two rounds left, but it has become "14:00
  shut every room". NOTES.md says both that a NOW "can be made until bedtime" and that it lasts
  twenty minutes.
- **Should a room that's renamed stay open?** Cedar is open, and is renamed "Cèdre" in house.json
  and the log, with the same key. After the restart it's shown as shut, with no warning, and is left
  out of the morning's shutting.
