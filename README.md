# Just One More Story

A bedtime bargaining duel. A host pairs two friends as parent and toddler, and they take turns to offer bundles of stories, songs and sips of water. Only the toddler knows how drowsy each treat makes them, and only the parent knows how much patience is left. The parent wins if the toddler falls asleep, the toddler wins with ten treats awake, and both lose if patience runs out. Each player has three vetoes, and a counter-offer spends one, so every duel comes to an end. Once both have moved, either can give up, or claim the win from one who stays away for 72 hours. Once it's won or lost, either can try the ending again in practice, from just before their own last move.

    stet run --watch    # serves it at http://127.0.0.1:8081, with no settings. It needs Node 22.15 or later
    stet test           # checks the code and runs its tests
    stet prove          # proves the claims
    stet accept         # records the saved types, after they change

Create an account with the code that's mailed to you, which the server prints if it has no mail settings. Send someone your link from Friends, and host a duel. To try it alone, Practice has a computer opponent, and needs no account.

## What's proved
For every change that the server makes, including any that's added later (src/state.stet, src/fair_play.stet). Each of these is also checked as the change is saved.
- The players take turns to make offers, and nobody changes or withdraws one.
- No offer has a treat twice, or one that has already been given twice.
- Nobody counters once they've done so three times, and an offer to a player who has done that has only one or two treats.
- Only the latest offer can be accepted, and only by the player who didn't make it.
- Only accepting an offer gives treats, and a duel is only won or lost by that, by giving up or by a claim. An accepted offer's treats are given in their listed order, up to the first that ends the duel by its own saved secrets, and that verdict is the one that's saved.
- Only its host and its players can change a duel or call it off, and it names the one who called it off.
- A player gives up only for themselves, and nobody wins or loses a duel in which they haven't moved.
- A player loses by absence only in a duel that's under way, after 72 hours or more on their own move, and by the other player's claim.
- A duel is only called off in the three cases that NOTES.md lists. So once it's under way, a player can't end it unscored unless they've been kept waiting for 24 hours. Nothing but a move starts either wait again.
- Every duel has its three secrets. The drowsiness belongs to the toddler, the patience to the parent, and the sleep point to nobody.
- A duel's people and secrets never change, and nor does a duel that has ended.
- A host pairs only their friends or themselves, and starts at most 500 duels in a day.
- Friendship goes both ways, nobody makes or ends one between two other people, nobody befriends a disabled member, and removing a friend ends your link.
- Only you can change your link, and only you or staff your name.

For the game's rules (share/, src/finishing.stet):
- The minutes and the yawns are the sums over the treats that were given. Each of those earns a point, apart from one that ends in sleep or a meltdown.
- After each treat, patience is checked before sleep, and sleep before victory.
- Each player starts with three vetoes. A counter-offer spends one that its maker has, and no other offer, refused offer or acceptance changes anyone's.
- Whatever moves are tried, in whatever order, a new duel has at most 16 offers.
- The player to move can always offer or accept, and a seat is said to have the move just then. That holds in any duel that's going on with fewer than ten treats given, and a new one never goes on with more.
- Nobody wins by treats once patience has run out, and the toddler never wins that way asleep or with fewer than ten.
- Giving up or claiming the win gives no treat, leaves no offer open and keeps the toddler's points.

For trying the ending again (share/rewind.stet, src/rewinding.stet, site/src/retry.stet):
- Only a player has a try, and only of a duel that was won or lost. Each of its players then does.
- A try's starting point is on your move, in a duel that hasn't ended. Whatever moves were made by today's rules, and however the duel ended, that point is exactly the duel as it stood before your last offer or acceptance.
- The numbers that are dealt for a try include your own, and with them the night's treats would have ended it just when and how they did. That's checked on every deal, which is repeated until it's so. That such a deal is found is only tested.
- Starting a try sends nothing to the server. That playing it sends nothing is only tested, though no call could change a duel that has ended.

For what people ask of the server (src/moves.stet, src/hosting.stet, src/duels.stet, src/friends.stet, src/access.stet):
- An offer, an acceptance, a giving-up, a claim or a calling-off is taken exactly when the rules allow it, and so is a pairing by a host who is under the day's limit. An offer is saved as it was sent, and a new duel has the seats that were asked for.
- A duel's screen is told that you may give up, claim the win or call off exactly when the server would take it. From 24 hours on, each player's is told from when the win can be claimed, if the duel is under way.
- A duel is shown to its host and its players, and refused to anyone else. The lookups behind your lists and scores find only duels that you're in.
- A friendship is only made by sending a link's code, which makes you the friend of that link's owner and of nobody else. Either of you can end it, which always leaves that one without a link.

For the secrets (src/secrecy.stet, src/main.stet, src/access.stet, package.stet):
- A saved secret is opened only for its owner, by the mutation that accepts an offer, or by the store's rules. The number in a player's seat is the saved one, by which the duel is judged.
- A duel's screen, its ways out, its rematch, the lists of duels and the scores give you the same reply or refusal, whatever the secrets that aren't yours are.
- Starting a duel, offering, accepting, giving up, claiming the win and calling off each get the same reply or refusal, whatever the secrets are. Outside the tables of secrets they save the same too, apart from how many treats an acceptance gives and how the duel ends.
- So play still gives clues, as it's meant to: a meltdown at minute 26 says that patience was 26 or less.

### Where the proofs stop
- They trust Stet's store, and that sign-in finds the right user. They say nothing of a call that panics, of timing, or of the logs and the data folder.
- The proofs of secrecy cover the exports that src/secrecy.stet names. Other code can't open someone else's secret, or seal a guess to compare with it. It could still compare two saved secrets with `==`, or learn one by trying moves on a copy of the data, through the store's rules or from within src/moves.stet. Two tests try every route as the host and as the other player. One of them fails if a route tells whether a secret is the same as in the last duel, or in another that's going on. They use only four pairs of deals, so they can miss other such leaks.
- Code in src/state.stet itself could make a friendship with no code, since the store's rule only asks that the new friend has a link and isn't disabled. The access test looks for a route that does.
- Nothing ends a duel by itself, so one goes on until somebody acts. The warning is only on the page, so a player who never opens it can lose without having seen it.
- The limit of 16 offers is proved of the game's moves, which are all that the server's exports make. It isn't one of the store's rules, since older duels can have more.
- A host who doesn't play can call a duel off at any time, even as a favor to a player.
- Rows that another release saved are only checked as the server starts, and only for one-way friendships and for a duel's secrets being missing or someone else's.
- The day's limit counts a host's duels by an index. That each duel is in that index is only tested.
- A bundle's size and a remark's length are checked as each request is read.

## What's only tested
Everything else, including the shuffle of the drowsiness and that no dealt number gives away another, that outsiders can't tell that a duel exists, that a disabled player is shut out, that the lists leave no duel out, reopening a duel that's already going, the time that a screen gives for calling off, the warning in the list of duels, that warnings and buttons appear by themselves, the scores and who wins there after a giving-up or a claim, the labels of friends who have the same name, accounts, practice and Teddy, that the screens begin a try from that point with those numbers, a try of a duel from before vetoes, that a try is hidden once its session ends, and all that the page shows. The tests include stale screens, moves at the same time, lost replies, crashes and restarts.

## Finding your way
NOTES.md has the rules, and the questions that the brief left open. share/ is the game, which the server and the practice screen both use. src/ is the server, where state.stet has the data and access.stet says who may do what. The page starts in site/src/app.stet.

The page uses Stet's look, data_table, sortable, dialog, toasts, avatar, icons and relative_time. It leaves out combobox, since a plain select is quicker for choosing among a few friends.

Nobody has to be in charge. If you add an admin (below), they give roles, and admins can demote or disable each other. Staff can invite members and disable them.

## Putting it online
Stet's pages are experimental.

For a hosting service, run `stet release --verify --target x86_64-linux-gnu` and then `stet deploy docker`, which adds a Dockerfile and out/backup. Ship everything in out/, and give it these settings. `stet doc DEPLOY BACKUPS` has the rest.
- HOST=0.0.0.0 serves other machines, and PORT is 8080 by default. HOSTS lists the names that people call it by, separated by commas, such as notes.example.com or a router's nas.lan or nas.fritz.box. The server refuses any other, apart from an address or a local name such as localhost.
- STET_BEHIND_PROXY=https says that a proxy in front of it handles TLS. With no proxy, as on a local network, set it to `none`. Passwords and cookies then travel unencrypted.
- DATA is the folder that it saves in, which has to be on a disk that lasts. After the first start, set DATA_THERE=1, so that it won't start empty if that disk is missing. Back it up with `out/backup --from FOLDER --to NEW_FOLDER`, and never with cp.
- ADMIN_EMAIL and ADMIN_PASSWORD add an admin. Use an address that's yours, since its mail can reset the password. If no admin can sign in, a new address adds another.
- SMTP is the mail relay's HOST:PORT, and SMTP_LOGIN is user:password@HOST if it needs a login. MAIL_FROM is the sender's address, and SITE_URL is where a mail's links lead.
