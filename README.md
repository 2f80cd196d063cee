# Just One More Story

A bedtime bargaining duel. A host pairs two friends as parent and toddler, and they take turns to offer bundles of stories, songs and sips of water. Only the toddler knows how drowsy each treat makes them, and only the parent knows how much patience is left. The parent wins if the toddler falls asleep, the toddler wins with ten treats awake, and both lose if patience runs out.

    stet run --watch    # serves it at http://127.0.0.1:8081, with no settings. It needs Node 22.15 or later
    stet test           # checks the code and runs its tests
    stet prove          # proves the claims
    stet accept         # records the saved types, after they change

Create an account with the code that's mailed to you, which the server prints if it has no mail settings. Send someone your link from Friends, and host a duel. To try it alone, Practice has a computer opponent, and needs no account.

## What's proved
For every change that the server makes, including any that's added later (src/state.stet, src/fair_play.stet):
- The players take turns to make offers, and nobody changes or withdraws one.
- Only the latest offer can be accepted, and only by the player who didn't make it.
- Only accepting an offer gives treats or decides a duel, and its treats are given in their listed order.
- A duel's people and secrets never change, and nor does a duel that has ended.
- A host pairs only their friends or themselves. The drowsiness belongs to the toddler, and the patience to the parent.
- Friendship goes both ways, and nobody makes or ends one between two other people.

For the game's rules (share/bedtime.stet, share/secrets.stet):
- The other player can always accept the latest offer, until it's accepted or the duel ends.
- After each treat, patience is checked before sleep, and sleep before victory. The duel ends at the first treat that decides it.
- Nobody wins once patience has run out, and the toddler never wins asleep or with fewer than ten treats.
- Adding up the minutes and yawns is only tested, and so is that the server hands these rules the right secrets.

For the secrets (src/main.stet, src/access.stet, src/secrecy.stet):
- A saved secret is opened only for its owner, or in the mutation that accepts an offer.
- The query that shows a duel gives you the same reply whatever the secrets that aren't yours are. Play still gives clues, as it's meant to: a meltdown at minute 26 says that patience was 26 or less.

## What's only tested
Everything else, including who may see a duel or call it off, friends' links, the deal, the limits on a bundle, the scores, accounts, Teddy, and all that the page shows. The tests include stale screens, moves at the same time, lost replies, crashes and restarts.

## Finding your way
NOTES.md has the rules, and the questions that the brief left open. share/ is the game, which the server and the practice screen both use. src/ is the server, where state.stet has the data and access.stet says who may do what. The page starts in site/src/app.stet.

The page uses Stet's look, data_table, sortable, dialog, toasts, avatar, icons and relative_time. It leaves out combobox, since a plain select is quicker for choosing among a few friends.

Nobody has to be in charge. If you add an admin (below), they give roles, and admins can demote or disable each other. Staff can invite members and disable them.

## Putting it online
Stet's pages are experimental.

For a hosting service, run `stet release --verify --target x86_64-linux-gnu` and then `stet deploy docker`, which adds a Dockerfile and out/backup. Ship everything in out/, and give it these settings. `stet doc DEPLOY BACKUPS` has the rest.
- HOST=0.0.0.0 serves other machines, and PORT is 8080 by default. HOSTS lists the names that people call it by, separated by commas, such as notes.example.com or a router's nas.lan or nas.fritz.box. The server refuses any other, apart from an address or a local name such as localhost.
- STET_BEHIND_PROXY=https says that a proxy in front of it handles TLS. With no proxy, as on a local network, set it to `none`. Passwords and cookies then travel unencrypted.
- DATA is the folder that it saves in, which has to be on a disk that lasts. After the first start, set DATA_THERE=1, so that it won't start empty if that disk is missing. Back it up with `out/backup --from FOLDER --to NEW_FOLDER`, and never with cp.
- ADMIN_EMAIL and ADMIN_PASSWORD add an admin. Use an address that's yours, since its mail can reset the password. If no admin can sign in, a new address adds another.
- SMTP is the mail relay's HOST:PORT, and SMTP_LOGIN is user:password@HOST if it needs a login. MAIL_FROM is the sender's address, and SITE_URL is where a mail's links lead.
