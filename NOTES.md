# Notes

## Open questions
The brief leaves these open. Each has the answer that the app gives today.

- **Who is the host?** Anyone who is signed in. They pair two of their friends, or take one of the seats themselves, since a host sees no secrets.
- **Has patience run out at the limit, or only past it?** At the limit: with 30 minutes of patience, the treat that reaches minute 30 loses the game for both.
- **When is sleep "early"?** On any treat up to and including the tenth.
- **How much drowsiness is sleep?** A number that's dealt for each duel, and that nobody sees. Its range is public. If the toddler knew it, they'd never agree to the treat that puts them to sleep, and the parent could never win.
- **Does the parent choose their limit?** No, it's dealt, or they'd always choose the highest.
- **Are the secrets shown once the duel is over?** No. The brief makes no exception.
- **What if they never agree?** Haggling takes no time, since the brief only charges for accepted bundles. Either player or the host can call a duel off, and then nobody wins or loses.

## Rules that always hold
### Who may see and do what
- A visitor can read how to play, practice, join and sign in.
- A member sees the names of their own friends, and of the people in their own duels.
- Nobody becomes your friend unless one of you opens the other's link and agrees. Friendship goes both ways, and either of you can end it.
- A host can only pair two different people, each of whom is their friend or themselves.
- Only its host and its two players can see a duel or call it off. Only the players make or accept offers.
- Only the toddler sees how drowsy each treat makes them. Only the parent sees their patience. Nobody sees the point at which sleep comes.
- Staff and admins look after accounts, and see email addresses. They see no more of a duel than any other member does.

### The duel
- A duel's people and its secret numbers never change.
- The players take turns to make offers, and the toddler makes the first.
- An offer can be accepted only while it's the latest one, only once, and only by the player who didn't make it.
- Nobody can change or withdraw an offer.
- Only an accepted offer uses time or earns points.
- Treats take effect in their listed order. After each one, both lose if patience has run out. If not, the parent wins if the toddler is asleep. If not, the toddler wins if that was the tenth treat.
- No treat is given after the one that ends the duel, and a duel that has ended never changes.

## Other rules
