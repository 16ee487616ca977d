# Notes

## Open questions about the spec
- Is it enough to explain links out of the save's folder by their usual paths? With no more access, the game can't look up the working folder, or links on the way to the save's. So a letter still gets "access is denied" and a "Limits" line if two or more links elsewhere lead to the link out, or if it's in a linked subfolder and its path is neither in full nor from the home folder. And `.stay-on-the-line/SUB/FILE` is refused from any working folder, if the save's SUB is a link out.

## Rules that must always hold
1. What has arrived is always an exact beginning of my letter. Nothing is doubled, skipped or taken back.
2. The far modem only moves when my request gets through, or to go back to the meeting pitch.
3. After a fixed silence, and no sooner, the far modem is back on the meeting pitch.
4. My own tone only moves when the far end's acknowledgement gets through, or after that same silence.
5. The modems are never lost for good. Once noise leaves my tone alone, they find each other and the letter goes on.
6. Only noise that I can see on my tone spoils a signal, and a dodge that's announced in time, as defined below, always works.
7. However the call ends, I'm shown the text that really arrived and the time that it took.
8. My latest announcement is only ever dropped when the countdown takes me off another tone and back to the meeting tone.
9. If the marker `┊` gives no warning, and no noise up to it jams my tone or one that I've asked for, a new move that I announce has both modems on that tone by then.
10. Across hang-ups and quits, what Mabel has is an exact beginning of tonight's letter, with nothing doubled, skipped or taken back.
11. My credit is always 7 minutes, less 5 seconds for each dial and the time of the week's calls. It's never below zero.
12. Quitting between calls and coming back changes nothing in my week.
13. With `--letter`, every single call sends my letter as it was when the program started, and my file is never changed.
14. The week keeps its own five letters. It and its save are the same with or without `--letter`.
15. No copy of the game ever undoes what another has saved.
16. A stalled terminal costs me at most 2 seconds of credit, and nothing that Mabel has received.

### What "in time" means
A request has a round trip of 0.8 seconds from when it goes out, which is as soon as I announce it unless an earlier one is still out. It's in time just when all of these hold:
- No noise jams the tone that it goes out on, at any tick of that round trip.
- Mabel is on that tone when it reaches her, so we aren't split.
- My countdown to the meeting pitch lasts until her answer is due. That takes 0.8 seconds or more, unless I'm on the meeting tone already, or a reply that's crossing starts the countdown again.

While an earlier request is out, mine waits for the rest of that round trip, up to 0.8 seconds. It's dropped if my countdown takes me off another tone meanwhile. Otherwise it goes out on the tone that I'm on by then, and the same three things decide. So:
- If the earlier one is in time, the tone that it asked for has to be clear for the 0.8 seconds after the wait.
- If Mabel never hears the earlier one, my present tone has to be clear then, and it's enough that my countdown covers the wait and 0.8 seconds more.
- If she moves and her answer is lost, we're split, and mine is late.

## Other rules
- Width is part of a tone. Changing it needs a request too, and a modem hears only a signal of its own pitch and width. The meeting tone is narrow.
- Your modem goes back to the meeting tone too, after the same silence as Mabel's.
- Her answer goes out on the old tone, so a late dodge can lose it after she has moved.
- A late dodge is still sent, and may split the ends.
- Announcing the tone that you're on, with nothing to take back, isn't a move, and sends nothing.
- `┊` is 0.8 seconds ahead. While a move is outstanding and you aim at a tone other than the last that you announced, it's further out by the time that a new request would wait, so 1.6 seconds ahead at most. The aim's dots and its red tag go by the marker's place.
- The marker warns just when a move to a fresh tone, announced now, would miss its first round trip even on a quiet line, because your countdown is too short or you're split. That doesn't depend on your aim.
- Both of the marker's captions show whole at 72 columns, wherever it stands.
- A request talks over any piece of the letter that's crossing, which is sent again later.
- A request is repeated until it's acknowledged. A second one replaces it, but isn't sent until the first one's round trip is over.
- The countdown drops your move when it takes you off another tone. On the meeting tone it drops nothing, so the move stays wanted, however old, until it's acknowledged or replaced. While you screech and aren't split, the status names it.
- A request that's already on the line when it's dropped may still be answered. It doesn't hold up a new one, and announcing the tone that you're on takes it back.
- The status says SPLIT or SCREECH whenever the two tones differ, unless Mabel's answer is crossing, unspoiled so far, and you'll still be on its tone when it's due.
- On the meeting tone, the JAMMED sentence has no countdown.
- The call is over as soon as Mabel has the last letter, without waiting for her reply.
- What Mabel says at the end goes by the delivery's time, which in a week is the night's time, and changes at 40, 60, 90 and 120 seconds.
- The clock counts the game's ticks, so it stands still during a pause. A window that's too small pauses the call. After Ctrl-Z, the call goes on as soon as the program does.
- In a window that's too small, the ending gives the time, the count of letters and any credit, and says how to read the text.
- A path's dots may cover noise, but never noise that would jam the tone that you're on, aim at or have announced, or a signal that's crossing.
- Without `--line`, the line is drawn from all 10,000.
- Every line is quiet for its first 3.5 seconds.
- The best time on a line lasts only while you keep redialing it. A single call saves nothing.
- Leaving by q, Ctrl-C or SIGTERM prints the latest call's text and time. Ctrl-C exits with 130.

### A stalled terminal
- The clock waits whenever the terminal hasn't taken all that was drawn, so a slow terminal slows the call.
- The terminal has stalled when it refuses output, and has taken none for a second. Any call then goes on hold.
- The picture comes back 0.2 seconds after output flows again. Until then, no key takes the call off hold, and Ctrl-Z does nothing. Other keys work, so q hangs up, and a dial costs its fee.

### A letter of your own
- `--letter FILE` is read once, at the start, as UTF-8. One byte-order mark at the very start is dropped, and any other is a letter. CR LF becomes a line break, a tab becomes a space, and spaces and line breaks at the very end are dropped. Other blanks, such as a no-break space, stay.
- What's left has 1 to 2,000 letters. Each code point is one, and so is a line break.
- The title screen gives its count and none of its text, even after `w` has found a bad save. After a call, r and n both send it again.
- A file that's refused gets one line on standard error, which names it and says why, and exit status 1. The game doesn't open.
- It's refused if it can't be read, isn't a plain file or a link to one, is behind a link out of the save's folder, is over 1,000,000 bytes, isn't UTF-8 or is the week's save, or if the letter is empty, too long or has another control character.
- The control characters are U+0000 to U+001F and U+007F to U+009F. A CR with no LF after it is one, even at the very end.
- On the wire, a line break shows as `↵`.
- If an ending has no room for all that arrived, it shows the end of it, doesn't scroll, and says how to read it all. Mabel's answer and your best time stay in view.

### The week
- `w` on the title screen opens the saved week, whatever `--line` says. With no save, it starts one on the title screen's line.
- Monday to Friday have a letter each, whatever the line. Tuesday's and Thursday's are never sent in a single call.
- Each dial uses the next line, from one week into the next, and 0 follows 9999.
- A night lasts until its letter is delivered. A call goes on from just what Mabel has, even if her last reply never arrived. Otherwise it starts like any call.
- A night's time is the sum of its calls' clocks, without the fees.
- A call's ending shows all that Mabel has of tonight's letter, the call's time and the credit. There, n goes to the week's screen, q quits, and r does nothing.
- The credit is in view throughout a call. Under 30 seconds it stands out, in words as well as color.
- At zero you're cut off, but a letter that's completed on that very tick is delivered.
- Delivering Friday's letter wins. Otherwise, having 5 seconds or less between calls loses, even just after a delivery.
- A finished week's screen gives the result and a last word from Mabel, across quits too, until Space sets up a new week. That doesn't dial.
- Your best week is the win that left the most credit, which may be 0:00.0.

### The aunt
- She picks up at every multiple of 20 seconds on the call's clock on Tuesday, of 15 on Wednesday and Thursday, and of 10 on Friday, but never at zero.
- For 4 seconds her voice replaces the line's noise. It's crackle on every pitch but a wholly clear gap, centered on 2600 Hz the first time in a call, then 1000 Hz, and so on by turns. The gap is three pitches tall on Tuesday and Wednesday, and one after that.
- A tag to the left of "now" names her whenever her voice is in the picture.

### Saving
- The week and your best are saved at each new week, dial and call's end. Ctrl-C, a closed terminal, SIGTERM, SIGHUP, SIGINT and SIGQUIT end a call as hanging up does. A signal saves it within 3 seconds even if the terminal has stalled, though the program then takes longer to end.
- A call waits for its dial to be saved. However slow the disk is, only its first tick falls due meanwhile.
- Killing the program loses only the call in progress. Its fee stays paid, and its line stays used.
- The week is loaded only when you press `w`.
- Only one copy has the week open, from its `w` until it ends, even by a kill. Meanwhile `w` in another says so on the title screen, changes nothing, and can be tried again. A save that's refused isn't open.
- A week opens even if its folder can't be made or locked. Then, or if the folder is removed, a second copy can open one too. So saving fails while another copy has the folder, or if the save can't be read, or is a week that this copy neither opened nor saved.
- If the save can't be read or makes no sense, `w` says so, names it and leaves it untouched. There's no week until it's mended or removed, but single calls work.
- If the save is a link out of its folder, `w` says so, and that the whole folder can be linked instead. The link and its target are never read or changed, even if it appears during a week. A link that stays in the folder is followed.
- A save makes no sense if it isn't a plain file, is over a megabyte, or has an unknown field, a number out of range, or numbers that disagree, such as a credit that doesn't match its dials and times.
- If saving fails, or there's no home folder, you're told until a save works, and can play on. Leaving between calls saves only if the last save failed, and says so if it fails again.
