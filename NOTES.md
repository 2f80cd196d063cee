# Notes

## Rules that always hold
### Who may see and do what
- A visitor can read how to play, practice, join and sign in.
- A member sees the names of their own friends, and of the people in their own duels.
- Nobody becomes your friend unless one of you opens the other's link and agrees. Friendship goes both ways, and either of you can end it.
- Anyone who is signed in can host. A host can only pair two different people, each of whom is their friend or themselves.
- Only its host and its two players can see a duel or call it off. Only the players make or accept offers, give up, or claim the win.
- Only the toddler sees how drowsy each treat makes them. Only the parent sees their patience. Nobody sees the point at which sleep comes. That stays so however the duel ends, and nobody can tell whether a number that isn't theirs is the same as in another duel.
- Staff and admins look after accounts, and see email addresses. They see no more of a duel than any other member does.

### What the screens show
- A name never changes how the words around it read.
- From 320 pixels wide up, no name that's allowed makes the page scroll sideways, and no number is split.
- An offer is only ever sent in the order that its maker saw.
- A chance of sleep is the chance that the bundle's yawns reach the sleep point, whether or not a meltdown would come first. What a try says about the sleep point is true of that try, and tells you nothing that your screen of the real duel didn't.

### The duel
- A duel's people and its secret numbers never change.
- The players take turns to make offers, and the toddler makes the first.
- An offer can be accepted only while it's the latest one, only once, and only by the player who didn't make it.
- Nobody can change or withdraw an offer.
- Only an accepted offer uses time or earns points.
- Treats take effect in their listed order. After each one, both lose if patience has run out. If not, the parent wins if the toddler is asleep. If not, the toddler wins if that was the tenth treat.
- No treat is given after the one that ends the duel. However a duel ends, it never changes afterward.

### Vetoes
- Each player starts with three vetoes, and never gets one back. Countering an open offer spends one, and nothing else does. A counter-offer that's refused spends nothing.
- Nobody counters without a veto, and nothing is ever accepted for them.
- An offer to a player who has no veto left has only one or two treats.
- The player to move always has a move, and a new duel never needs more than 16 offers.
- In a duel from before vetoes, past counter-offers count, down to no veto left, and the open offer stands whatever its size.

### Giving up, claiming the win and calling off
A duel is *under way* once each player has made a move, by offering or accepting.

- Once a duel is under way, a player can't walk out of it without losing, unless they've been kept waiting for a day.
- Nobody wins or loses a duel in which they haven't moved.
- Either player may give up a duel that's under way and hasn't ended, whoever's turn it is. The other player wins. No treat is given, an open offer lapses, and the toddler keeps their points.
- A player may claim the win in a duel that's under way and hasn't ended, once it's the other's move and 72 hours or more have passed since the last move. Nobody else may, and nobody loses by absence in any other way. No treat is given, an open offer lapses, and the toddler keeps their points.
- A duel from before claiming gets no grace period. Its wait runs from its last move.
- Until a claim arrives, the late player can still move or give up. A claim that's no longer allowed is refused, and changes nothing.
- Giving up and claiming are the only ways to win other than by treats.
- Calling off scores nothing, and is refused unless:
  - you're the host and don't play;
  - you're a player who isn't the host, and the duel isn't under way; or
  - you're a player, it's the other's move, and 24 hours or more have passed since the last move, or since the start if there's been none.
- A calling-off that's no longer allowed when it arrives is refused, and never becomes a loss.

### Trying the ending again
- Trying an ending again never changes the real duel, or anyone's scores.
- A try starts at a point that the duel really reached, just before your own last offer or acceptance, and goes on by the usual rules. You keep your role and your own numbers, and Teddy takes the other seat.
- A try is made only from what your screen of the duel shows, so it tells you nothing more about the numbers that aren't yours.

## Other rules
- There are three stories, three songs and three sips, and everyone knows how many minutes each takes.
- Drowsiness is counted in yawns. The stories cause 3, 6 and 9, the songs 2, 4 and 7, and the sips 1, 3 and 5. Which treat has which is shuffled for each duel.
- Patience is dealt from 24 to 36 minutes, and the parent doesn't choose it. It runs out at the limit: with 30 minutes, the treat that reaches minute 30 loses the game for both.
- The toddler falls asleep on reaching a number that's dealt from 32 to 44 yawns. Both ranges are public. Sleep is "early" on any treat up to and including the tenth.
- A bundle has one to four different treats, and each treat can be given twice in a duel. An offer may have a remark of up to 80 characters.
- A treat that's been moved but not dropped counts where it's shown, in the forecast and in the offer. A click anywhere else leaves it there, and Escape or Tab puts it back.
- A bundle that hasn't been sent is forgotten on a reload, or on leaving the duel's screen.
- A counter-offer turns down the latest offer. Whoever accepts an offer makes the next one.
- An offer is refused if the duel has moved on since its maker's screen showed it.
- All three people see each player's vetoes while a duel is going on. No duel shows them once it has ended.
- The screen says that a counter-offer costs a veto, and whether it's your last. It says when your offer can't be turned down, and then lets you pick only two treats. When you can't counter, it says why, and has nothing to pick.
- In a duel that's under way, 24 hours after the last move, both players are told from when the win can be claimed, on the duel's screen and in their list of duels. A host who doesn't play isn't told, and no mail is sent. The warning and the button appear by themselves, by the server's clock, and the button asks first.
- A duel's screen offers giving up and calling off only when you may, and asks first, saying what it costs. If you can do neither, it says when you can. Call off appears by itself once you've waited a day, by the server's clock.
- A duel's screen names whoever called it off, gave up or never came back, and the lists of results say who gave up or never came back.
- Each treat earns the toddler a point, apart from one that ends in sleep or a meltdown.
- Starting a duel that has the same parent and toddler as one that you're already in opens that one.
- A host can't start another duel once 500 of theirs have been started or played that day, which ends at midnight UTC. Those that are going on still open and play.
- Nothing else that a member asks of the server is limited, and no duel is ever deleted. The first screen lists all of a member's duels that are going on.
- A duel's tab says "Your move" in its title. In the background, it checks about twice a minute.
- A rematch swaps the roles, and takes someone who could host it.
- Removing a friend ends your link too, even if they've just left, so that they can't come back by it. Your duels with them stay. Their link doesn't end, so you can come back by it until they replace it.
- A disabled member's link doesn't work until they're enabled again. Their friendships stay, so they can still be paired, and nobody is told why they never move. The win can be claimed from them as from anyone who doesn't move.
- Two people may have the same name. In your list of friends and in the host's form, the first of them to become your friend stays "Sam", and later ones are "Sam (2)", "Sam (3)" and so on, skipping any label that's another friend's real name. Only your present friends count, so removing one can renumber the rest.
- Names that differ only in their spaces, or in how an accent was typed, count as the same, since they look it. "sam" and "Sam" don't.
- A name is saved as it was typed. It's shown without the invisible characters that force a direction, and one in a script such as Hebrew or Arabic reads from right to left.
- A long name wraps, or is cut short in the top bar, the vetoes, the host's form and a wide sticker chart. A single letter of more than 10 characters, such as a long chain of joined emoji, is shown as "…", since it can't wrap.
- Your scores count the latest 200 duels that were won or lost, among those that you played or hosted, and list the latest 200 that have ended. Players are ranked by wins, then by fewest meltdowns, and then by points. A duel that was given up or claimed counts as won and lost, with no meltdown. One that was called off is listed, but makes no difference to the standings.
- A practice duel is played in the page. It isn't saved or scored, it can't be given up or claimed, and a reload ends it. It has the same vetoes. Teddy accepts a deal that suits him even when he has a veto, and never calls a duel off.
- Each player of a duel that was won or lost, however long ago, has "Try the ending again". A duel that's going on or was called off has none, and nor does an ordinary practice or a host who doesn't play.
- A try is a practice, and replaces one that was going on without asking. Its screen names the real duel's players. Once it ends, the same button goes back to the same point. Start over and Swap roles lead to an ordinary practice.
- A try is hidden once you've signed out or your session has ended, since it shows a real duel and your secret in it.
- The real numbers stay secret, so Teddy's number and the sleep point are dealt again for each try, as its screen says, among those with which the whole night would have gone as it did. So the same treats in the same order end the same way, but Teddy may answer differently from the other player.
- In a toddler's try, the range of sleep, its gauge and the chances count only the sleep points that fit that night, each as likely as the others. If just one fits, the screen gives it, since the toddler could work it out. Everywhere else they count all of 32 to 44.
- A try of a duel from before vetoes counts the counter-offers up to its starting point, so your last move may no longer be allowed.
- On a phone, "Try the ending again" and the rematch both fit without scrolling sideways.
- The smallest phone on which the vetoes, the open offer and Accept are sure to be in view without scrolling has 375 by 830 pixels for the page. That allows for four treats, a remark of 80 Ws, the warning of a claim, and names as long as "Christopher". A shorter offer fits a smaller phone, and longer names can take scrolling.
- On a phone, Send offer stays in view while treats are being picked. If an offer comes while you're further down the screen, it's scrolled into view.
