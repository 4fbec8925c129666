# Reviews

## 2027-01-09, at 9e4c779
I found two small bugs, both in the Muffle list, and none in the three rules of SPEC.md.

**What I tried.** I drove the built page in Chromium, on a software GPU, by mouse, keys and touch, in 15 window sizes from 320 pixels wide, by day and by night. One visit had 700 random orders, settings, clicks and pauses, over 46 minutes of the house's time. It had no fault, the board always added up to the staff, every card that I read had heard more than it could bear, and each look at the ledger gave 900, 600 and 800. Without the page, I ran 18 houses for 20 minutes each, with 300 to 900 staff, practice on and off, and a banquet, a spill or neither. Every banquet and spill ended. I didn't try a real GPU, a real phone, another browser or the sound.

### Bugs, worst first
1. **After a click on Muffle, P can muffle the pantry and not pause.**
   - Input: click the list and choose "West garret". Go to another browser tab and come back, or press `?` and then Escape. Press P. It also happens on a fresh visit if you click the word "Muffle" and press P.
   - Right answer: the house pauses, and the cloth stays where it is. The viewer never pressed Tab, and README.md says of letters, "After a click on it, they're still the page's keys."
   - What it did: the house ran on, the cloth moved to the pantry, and the chart gained a mark "Pantry". Straight after the choice, P pauses as it should.
2. **Typing the name of the room that's already muffled takes its cloth off, and leaves two marks.**
   - Input: pause, open the daybook, Tab to Muffle and type "Long garret", as the help says to. Wait two seconds, and type it again.
   - Right answer: one mark. TICKET.md says "Choosing what's already chosen leaves no mark" and "It works by keyboard", and this is its case 6.
   - What it did: the marks were "Long garret", "Library" and "Long garret". Typing a new name can also muffle and mark a room that wasn't wanted: "Front parlor" left "Fern bedroom" first. Six names left twelve marks.

### For the owner to decide
README.md or the last closing note names each of these, so I haven't counted them as bugs.
- **The cloth doesn't halve a chore that's already ringing,** though the ticket says that every chore in the room rings half as hard. Settled, spill in the west garret and muffle it 2 s later. After another second it rings at 2,410, where half is 1,800. A slip of the list costs the same: with the garret muffled from the start, moving the cloth away for one tick at 2 s leaves it at 2,529 at 3 s. Should tying the cloth quiet a chore?
- **A chore that has waited long isn't muffled at all.** With 300 staff for two minutes, I muffled the best bedroom. A minute later its sweeps' bell rang at 14,000, just as in a house with no cloth. The help does say so. Should the limit be halved too?
- **In an overworked house, a chore may never be taken.** With 300 staff the longest wait was the whole 20 minutes that I ran, while the mean read 42 to 70 s. With 600 and practice off it was over 18 minutes, against a mean of 33 to 39 s. The mean counts only the chores that were taken, so the board makes such a house look better than it is. Is that wanted?
- **Each room that an arrow key passes in the list is muffled and marked.** Going from end to end 28 times left 616 marks and a chart nearly 10,000 pixels tall, with the emergencies below it. With the daybook open and drawing off, a frame of the built page went from 7 ms to 35 ms. Should only the room where the viewer stops count?

### What's called proved
I made six slips together in a copy, and all 186 claims were still proved. The world wiped its record of emergencies, soot rang at the everyday pace, and each change of staff recalled everyone and ranked them afresh. The longest wait had the wrong length, each trade showed the whole house's mean, and no mouse was ever offered a chore in the nursery. None of these is in the program. README.md owned up to the last one, and now says that the others are only tested too.

## 2027-01-09, at 6565d06
This looked where the review above didn't. I found two more small bugs, both in how the page reads input, and none in the three rules of SPEC.md. The code hasn't changed since that review, so its two bugs are still open.

**What I tried.** I drove the built page in headless Chromium, on a software GPU. I interrupted drags, pressed two buttons at once, pinched with the soot in hand, and typed in the Staff list. I crashed the GPU during a banquet, left the page and came back, and tried large fonts, high contrast and browser zoom. The sound's notes start and stop with its switch and the pause. An untouched visit ran for three hours of the house's time with no fault, and its JavaScript heap stayed under 20 MB.

Without the page, I watched five houses at 10 to 240 frames a second, through a banquet, a vacation and rapid changes of staff. Each of about 45,000 chores was taken above its mouse's tolerance, none was shared, and the goods always added up. I also ordered everything at once: soot on every floor, a banquet in a muffled hall and all six vacations. The banquet and the soot both ended, with 2,400, 600 and 300 staff. I didn't try a real GPU, mouse or phone, or another browser, and I didn't listen to the sound.

### Bugs, worst first
1. **After an interrupted spill, just moving the pointer spills soot, even once "Spill soot" is off.**
   - Input: click "Spill soot", and press in the west garret. With the button still down, go to another browser tab, so that the page never gets the release. Come back, press S to put the soot down, and move the pointer across the bedrooms with no button held. I sent the pointer's events and changed tabs through Chromium's DevTools protocol.
   - Right answer: no more soot. README.md says that it's spilled "by pressing or dragging", and the viewer is doing neither and has put it down.
   - What it did: one pass blackened all four bedrooms of the storey below the attic, and the sweeps went from 113 to 509 "to do". It kept spilling until the next click on the picture. With the button released before the change of tab, the same pass spills nothing.
2. **Typing the staff that's already chosen makes the daybook say that the staff changed.** This is like bug 2 above, but in the other list, and it also spoils an emergency's entry.
   - Input: open the daybook, throw a banquet and pause. Tab to Staff, which reads 2,400, and type "2,400".
   - Right answer: no mark, and the entry still says "Neither changed." README.md says that setting a control to what it was leaves no entry or mark.
   - What it did: the chart gained "Staff 2,100" and "Staff 2,400", and the entry said "The staff changed." Typing "1,800" from 2,400 also goes by way of 1,200, and marks it. Typing "1800", with no comma, stops at 1,200.

### For the owner to decide
- **With 300 staff, soot upstairs may never be cleared, and then no later spill gets an entry or a mark.** README.md allows both halves of this. I set 300 on a fresh visit and left it. The dolls' soot at 4:40 was still unfinished at 75:44, and was the only soot in the list. In a house that had had 300 staff for two minutes, one spill was still there after 20 minutes in 6 of the 22 rooms: the three garrets, and the rose, fern and best bedrooms. In the cellar it took under 40 s. Should a chore that has waited very long come first?
- **With the soot in hand, a pinch spills and doesn't zoom.** One pinch on a phone-sized screen left the view as it was, and gave the sweeps about 200 more chores. Should two fingers always zoom?
- **At a high browser zoom, the board leaves no room for the house.** In a window of 1,280 by 720, the picture is 53 CSS pixels tall at 300%. At 400% it has no height at all, and the page doesn't scroll. It's usable at 200%. Should the board fold away or scroll?
