# Reviews

## 2027-01-08, at 8f3995d

**Tried.** The built panel at 80 by 24, with odd keys, long names, bad hours, 40 rooms, a year's
log, stuck and wild thermometers, links, a second panel, a log that's replaced or cut mid-line, and
a diary that's cut short. Random houses with a porter and do-not-disturb hours: over 150 on the
pretend house for three days each, and about 2,800 evenings of keys, slips, p and restarts. Nothing
panicked or lost a key. Each case below was then seen through the real main.

The cases use the example house and a forecast of 16° to 33°. In the *late house* the caretaker
sleeps from 01:00 until 14:00. *With a porter* is README.md's, on duty for those hours with a limit
of 1.

### Bugs

**1. He's told to open a room, and to shut it again the moment that he has.**
- Input: the late house, with no past readings. At 00:32 the rooms are shut and at 27.0°, and it's
  21.0° on both sides. He does as he's told, and presses 1, 2, 3, 4 and 5.
- Right: no opening is due. His last round can be set for 00:40, and NOTES.md says that an opening
  leaves a due round if the air would turn warm before any round could shut it, and that "no round
  could until twenty minutes after this one begins".
- Seen: "now open every room" and "00:40 shut every room". After the keys, still at 00:32, it says
  "now shut every room", and he has spent a round. If he presses only 1, it says "now shut
  Jasmine", and the other four openings vanish.
- It's the same if NOW first showed at 00:15 and he comes at 00:33, and for Jasmine and Fig with a
  porter. It also happens before do-not-disturb hours. Give Cedar 21:00 until 11:00 in the example
  house, with those readings at 20:42. The panel says "now open every room" and "20:50 shut Cedar",
  and key 2 turns Cedar's advice straight to "shut now".

**2. After dull days, the courtyard is projected about 10° wrong, and its rooms are left open for
the next day's heat.**
- Input: the late house, first started at 22:01 on two days of readings, five minutes apart. The
  street has run smoothly between 21.5° at 03:00 and 24.5° at 15:00, the courtyard has always been
  2.0° cooler than it, and the rooms are at 27.0°.
- Right: a courtyard of about 14° to 31°, and "00:40 shut every room". That's what the panel gives
  if the street ran from 14.5° to 31.5°, with the same 2.0° between them. The courtyard has never
  been further than that from the street, and NOTES.md leaves no room open at bedtime if the air
  will be warmer before he wakes.
- Seen: Jasmine's chart has the courtyard falling to about 6°, and "On return" is 21.3° where the
  other history gives 26.7°. The 00:40 round shuts only Cedar and Roof room. Jasmine, Fig and Salon
  are to stand open until 21:00, through his sleep and a 33° day. Nothing flags the courtyard's
  projection.
- In the example house, with the courtyard 2.0° warmer than the street, it's projected to reach
  about 45°, and its rooms are to be shut at 23:10 for the night.

**3. A longer room name cuts the time off "do not disturb until 08:00".**
- Input: Cedar has 21:00 until 08:00, and Jasmine is named "Jasmine Suite". It's 22:03, at 80 by 24.
- Right: "do not disturb until 08:00". The ticket gives those words, and says that the screen still
  fits 80 by 24 with five rooms, as does rule 15. Nothing limits a name's length.
- Seen: "do not disturb until 0…". With "Orange Blossom" it's "do not disturb until …".

### For the owner to decide

NOTES.md or README.md allows each of these. The first five leave a room open to the morning's heat,
and the screen just gives a later time for shutting it.

- **Should a forecast cancel a shutting in his last twenty minutes?** In the late house, every room
  is open, and "now shut every room" has shown since 00:41. Entering the same forecast at 00:52
  turns that into "14:00 shut every room". It cancels p's call in the ticket's case 7 too.
- **Should p's call wait for a silent room?** In case 7, the street is silent when p is pressed, so
  he's called only for Salon, and shuts it. The street speaks at 00:53, while he's still up and in
  that round. Cedar and Roof room get "shut 14:00".
- **Should the last round wait for an open room that's silent?** In the late house with a porter,
  Cedar is silent at 09:55, when he's told to shut Roof room and Salon, and does. It speaks at
  09:58, and gets "shut 14:00".
- **Should a shutting be set for just before do-not-disturb hours?** This is NOTES.md's open
  question. If Cedar is open and has 20:55 until 11:00, its shutting is set for 20:50, though 20:30
  was free. NOW lasts five minutes, and then it's "11:00 shut Cedar". On the pretend house, a
  caretaker who took up to seventeen minutes to answer missed one such shutting three days running.
- **Should a guest's request use up the porter's last round?** In the late house with a porter,
  Cedar is open in its hours of 21:00 until 08:00, and he's to shut it at 09:50. Fig's key is
  pressed at 02:00, and that becomes "14:00 shut Cedar, Fig".
- **Should a round that p resumes always be free?** The ticket and README.md say that it costs no
  new round. If its first key was at 00:25, p comes at 00:44 and he shuts the rooms at 00:46, the
  count goes from 1 to 2.
- **Should one key on a fast clock lose the day's count?** After two rounds, a key is pressed while
  the clock is a month fast. Once it's set right, the count is "1 of 3", so he can be sent on more
  rounds than his limit.
