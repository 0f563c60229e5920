# Frames Each Department Owes

An HTTP service that carries a shot's cut back through speed changes, holds, dissolves, blur and simulations. It tells each effects department exactly which frames it still owes, and how far the cut can grow before anyone has new work. When a redo or a revision spoils delivered frames, they're owed again. It keeps its data in Postgres 14 or later, and several copies can share a database.

## Running it

    stet build
    export ADMIN_TOKEN=$(openssl rand -hex 16)
    DATABASE_URL=postgres://user:password@localhost/frames tmp/main

It makes its own tables, and listens on `HOST` and `PORT` (127.0.0.1:8080). `ADMIN_TOKEN` signs in the first coordinator, whose account is 1. To replace that token, change the setting and restart.

Once this build has opened a database, no earlier build starts on it. Stop any earlier copies that are already running when you upgrade. They'd go on serving, and their changes don't raise a shot's version. Those from before stale work also spoil nothing, and can leave frames both good and stale.

## An example

A comp reads a plate with a frame of blur on each side, and smoke at half speed. The smoke starts at frame 921, and needs a camera track.

    api() { p=$1; shift; curl -s "127.0.0.1:8080$p" -H "Authorization: Bearer $ADMIN_TOKEN" "$@"; echo; }

    api /shots --json '{
      "name": "boom", "cut": {"first": 1001, "last": 1008}, "output": "comp",
      "elements": [
        {"name": "plate", "kind": "plate", "filmed": "900-1100"},
        {"name": "track", "kind": "render", "department": "matchmove", "inputs": [{"from": "plate"}]},
        {"name": "smoke", "kind": "simulation", "department": "fx", "start": 921, "inputs": [{"from": "track"}]},
        {"name": "comp", "kind": "render", "department": "comp", "inputs": [
          {"from": "plate", "before": 1, "after": 1},
          {"from": "smoke", "retime": {"at": 1001, "shows": 1001, "speed": "1/2", "blend": true}}]}]}'

For those eight frames, fx and matchmove each owe 85. They deliver, and then the client asks for eight more:

    api /shots/boom/elements/track/deliveries --json '{"frames": "921-1006"}'
    api /shots/boom/elements/smoke/deliveries --json '{"frames": "921-1020", "saved_states": "990"}'
    api /shots/boom/elements/comp/deliveries --json '{"frames": "1001-1012"}'
    api '/shots/boom/preview?last=1016'

The reply says that three frames are free, and what the rest would cost:

    "new_work": {"comp": {"count": 4, "missing": {"comp": "1013-1016"}},
                 "matchmove": {"count": 3, "missing": {"track": "1007-1009"}}},
    "free_extension": {"head": 0, "tail": 3, "cut": {"first": 1001, "last": 1011}}

A cut that goes too far gets a 422, and isn't saved:

    api /shots/boom/cut -X PUT --json '{"first": 1001, "last": 1100}'

    {"error": "the cut needs frames of plate that were never filmed", "code": "never_filmed",
     "element": "plate", "frames": "1101",
     "chain": [{"element": "comp", "frame": 1100}, {"element": "plate", "frame": 1101}]}

## Describing a shot

Ranges include both ends, and a set of frames is text such as `"1001-1048,1060"`. The cut counts the frames of the `output` element.

| An element's `kind` | Its fields, besides `name` |
|-|-|
| `plate` | `filmed`. It's on hand, unless it has a `department` that must scan it |
| `render` | `department`, and any `inputs` |
| `simulation` | `department`, `start`, and any `inputs` |

| An input's field | Meaning |
|-|-|
| `from` | The element that's read. With nothing else, each frame reads the frame of the same number |
| `retime` | The user's frame `at` `shows` this frame of the input, which plays at `speed`: `"1/3"`, `0.5`, `-1` for reverse, or `0` for a held frame. A position between two frames reads the earlier one, or both with `"blend": true` |
| `before`, `after` | How many neighboring frames of the input are read too |
| `during` | The `first` and `last` of the user's frames that read this input. Use overlapping ones for a dissolve, and one input for each piece of a speed ramp |

## Stale work

If matchmove redoes a frame of the example's track, the work that was built on it goes stale:

    api /shots/boom/elements/track/deliveries --json '{"frames": "1003", "redo": true}'

    "smoke": {"required": "990-1005", "delivered": "921-1002", "saved_states": "990",
              "stale": "1003-1020", "stale_states": ""}

| This request | Changes |
|-|-|
| A delivery with `"redo": true` | Its frames, and the frames of its saved states |
| A revision | Every frame of an element whose `kind` or `start` differs, and otherwise the frames whose set of inputs differs |
| A revision with `"correction": true` | No frame, since it only mends the description |

For one frame, an input is its `from`, its exact position before rounding, `blend`, `before` and `after`. Order, repeats and spelling don't matter, and a simulation reads nothing before its start. Renaming an element changes its readers' `from`, so send that as a correction.

A changed frame is spoiled. So is any frame that reads a spoiled one, and every later frame of a simulation, even past a saved state. That passes through frames and elements that are undelivered or unused. Deliveries and saved states at spoiled frames go stale in the same change, except for those that the request itself delivers.

- `delivered` and `saved_states` show only good work. A stale frame counts as undelivered, and a simulation can't resume from a stale state. If that would leave the cut impossible, the change is refused.
- Work stays stale until it's delivered or withdrawn, even if the revision is undone. Till then it counts for `has_work`.
- A stale frame that's delivered without `redo` is a new picture. It spoils the frames of other elements that read it, and onward, but nothing of its own element. No other plain delivery spoils anything.

## Finishing a shot

One request delivers every frame that a department owes for the saved cut, on all of its elements, including any plate that it has to scan. On the example's shot, before anything is delivered:

    api /shots/boom/departments/fx/deliveries --json '{"count": 85}'

- `count` is how many frames the sender believes that the department owes. If it owes another number when the change takes its turn, the reply is a 409 with the code `count_differs`. A department that owes nothing may send 0, which changes nothing.
- A `count` that's absent, negative or not a whole number gets a 400, and so does any other field but `version`. A department that has no element in the shot gets a 404.
- It's one plain delivery, with no saved states. A delivery's quotas and refusals apply to all of it together.
- The department then owes nothing, unless it owed stale frames and their new pictures spoil other work of its own. The plan in the reply shows that work as owed.

## Versions

Each shot has a `version`, which is 1 when it's added. It's in every plan, preview and entry of a department's list, and in `GET /shots/:shot`. While it stays the same, nobody comes to owe a frame that they didn't owe before.

- It rises by one with each accepted cut, revision, correction, redo or withdrawal, even one that alters nothing. Any other delivery, or a finish, raises it only if it makes work stale. So a farm can deliver frame by frame under one version.
- The body of any of those may have the `version` that its sender saw. If the shot is at another when the change takes its turn, the reply is a 409 with the code `version_differs`, and nothing is saved. That comes after any 400, 403 or 404, and before `count_differs` and any 422.
- A `version` that isn't a whole number from 1 up, including `null`, gets a 400. `POST /shots` ignores the field whatever its value, so a shot can be copied as it's shown. A deletion reads no body, and can't name a version.

After the redo above, the shot is at version 2, so a farm's retry of this gets a 409, and fx still owes its stale frames:

    api /shots/boom/elements/smoke/deliveries --json '{"frames": "921-1020", "version": 1}'

**A request with no `version` is applied to the shot as it then is,** whatever its sender saw. So an old delivery that's sent again can clear stale work with nothing redone, a finish can sign off frames that nobody saw if their total is the same, and one coordinator's revision can undo another's and make work stale.

A shot that's deleted and added again starts at 1, so a request that was meant for the old shot can match the new one's version.

## Routes

Send a token as `Authorization: Bearer …`. Everyone who's signed in may read everything.

| Route | Who | What it does |
|-|-|-|
| `POST /accounts` | coordinator | Adds `{name, role}`. The role is `coordinator`, or `artist` with a `department` |
| `POST /accounts/:id/token` | coordinator | Makes a token, and ends the account's last one. Account 1 gets a 409, since its token is a setting |
| `POST /shots` | coordinator | Adds a shot |
| `PUT /shots/:shot/cut` | coordinator | Saves `{first, last}` |
| `PUT /shots/:shot/elements` | coordinator | Replaces `{output, elements}`, which may be a `correction` |
| `DELETE /shots/:shot` | coordinator | Deletes a shot and its deliveries |
| `POST /shots/:shot/elements/:element/deliveries` | its department, or a coordinator | Adds `{frames, saved_states}`, or either one, which may be a `redo` |
| `POST /shots/:shot/elements/:element/withdrawals` | the same | Takes those back, whether they're good or stale |
| `POST /shots/:shot/departments/:department/deliveries` | that department, or a coordinator | Delivers all that the department owes, if that's `{count}` frames |
| `GET /shots`, `GET /shots/:shot` | anyone | The shots' names, and one shot as it was described |
| `GET /shots/:shot/plan` | anyone | What the `departments` owe, the `free_extension`, and what's required of the `elements` |
| `GET /shots/:shot/preview?first=&last=` | anyone | The plan for another cut, with the `new_work` that it adds and the saved cut's `free_extension`. An end that's left out stays where it is. An empty value gets a 400 whose `field` names it |
| `GET /departments/:department/owed` | anyone | What a department owes on each of its shots |

A list takes a `?limit=`, and has `items`, and a `next` to send as `?after=`. Only lists and previews take query parameters. Every route but `/healthz` refuses one that it doesn't take, with a 400 whose `field` names it.

Adding or changing a shot replies with its plan. A 422's `code` is `never_filmed`, `before_simulation_start` or `frame_out_of_range`, which come with a chain, or else `cycle`, `unknown_element`, `duplicate_element`, `impossible_frames`, `not_a_simulation`, `has_work`, `too_large` or `too_fragmented`.

A 500 or a 503 that says "it may have been done" isn't a refusal, so read the plan before you send that change again, unless it names a version.

Frame numbers run from -10,000,000 to 10,000,000. A shot may have 1,000 elements, in a request of 1 MiB, and 200,000 separate runs of delivered frames and saved states. Good runs and stale runs are counted apart.

A cut may make 500,000 reads, and one that makes more gets `too_large`. Each of an element's inputs counts the element's required frames that are inside its `during`:
- An unbroken run of frames is one read, however long it is. So length alone never reaches the quota through normal speed, reverse, slow motion, held frames, blur or a run-up.
- If the input plays faster than normal, forward or backward, each frame is a read. So it is for every input of an element that's behind a fast one, directly or through others.

The quota can hide a chain, since a cut that reaches it before the trace gets to its unfilmed frames gets `too_large`. It can also shorten a free extension, and the reply doesn't say so.

Spoiling has two quotas of its own, and length alone reaches neither. A change that's over one gets `too_large`, and saves nothing.
- It may make 2,000,000 reads. Each input counts the separate runs of spoiled frames and new pictures in the element that it reads, from the least frame that it can read to the greatest. A run is one read at any speed.
- A revision may make 2,000,000 comparisons. Each distinct input that it adds, removes or rewrites is compared with those on the other side of the revision that have the same `from`, `blend`, `before` and `after`, and an overlapping `during`. So an element could have 1,000 retimes of one plate at once, and have them all replaced.

## What's proved, and what's tested

Proved of planning, from a shot as it's recorded to the plan, the preview or the department's entry that's returned:
- A plan is made from exactly the elements, inputs, output and work that were recorded. A name is refused as a duplicate or as unknown only if it is one.
- Each element's required frames are exactly those that the cut and its users read, and for a simulation, every frame back to its start or last good saved state as well. A longer cut never requires less.
- Each department is asked for exactly the required frames of its elements that have no good delivery, and its `count` is their total. Nobody is asked for a plate that's on hand.
- A preview's `new_work` is exactly what the proposed cut owes and the saved cut doesn't.
- The free extension adds no work, and `head` and `tail` are the frames that it adds. One more frame at either end would add work, need a frame that can't exist, or be over the quota.
- A cut gets a plan only if every frame that it needs can exist. It's refused only if it needs one that can't, or is over the quota, with reads counted as above.
- A refusal for such frames names an element and exactly the frames that it lacks. Its chain is always found, with no panic and no endless loop. The chain starts in the cut, ends at the first of those frames, and has only true steps.

Proved of changes that name the shot's version, or none:
- A delivery's frames and saved states become good. A withdrawal takes away exactly the work that it names, good or stale. A revision keeps all work, and gets `has_work` just if some would be left with no element.
- A delivery or a revision makes exactly the work that it spoils stale, by the rules above, and leaves the rest as it was. A correction, a cut and a withdrawal make nothing stale.
- A frame that a revision leaves unchanged reads the same frames of the same elements as before. Reordering or repeating inputs changes no frame.
- Finishing is one plain delivery of exactly the frames that the department owed when the shot was loaded for the change. It's accepted only if `count` is their total, and is refused for its `count` only if that's wrong. It delivers no saved state, and no frame of another department. Like any delivery, it may make work stale, but loses none.
- A withdrawal that the caller may make is refused only if it would leave too many runs, or a cut that gets no plan. A delivery has two more reasons: work that the element can't have, and the quota on spoiling. That quota only stops a redo, or a delivery of stale frames.
- An artist delivers and withdraws only on their own department's elements. Finding out who the caller is, and their department, is only tested.

Proved of saving, up to the point where a shot's rows are handed over to be written:
- No route, even one that's added later, saves a shot whose cut can't be made. None changes a saved shot without waiting its turn in a queue and asking for the shot's lock. Only `DELETE /shots/:shot` deletes a shot, and it waits its turn too.
- A change that's refused while it's being applied or planned hands over nothing. An accepted one's plan has the required and missing frames of the shot that was handed over.
- The rows have exactly the work that was loaded, plus what the change delivers, less what it withdraws. Stale work is only good again once it's delivered, and no change makes work both good and stale.

Proved of versions, up to the same point:
- A cut, revision, delivery, withdrawal or finish that names a version is saved only if the locked row is at that version. The comparison refuses no other. A route that's added later has to make it too.
- A cut, revision, correction, redo or withdrawal raises the version by one. Any other delivery, or a finish, raises it just if some good work goes stale. A plan or a preview shows the version of the shot that it's for.
- A change that leaves the version as it is, by any route, keeps the shot's description and all of its good work. After such a change, nobody owes a frame that they didn't owe before.

The proofs about revisions and rows assume that each of a shot's elements has a name of its own, and is stored under that name. A shot that repeats a name is refused.

Proved of queries: no route, even one that's added later, writes to the database until its query has been checked against a list of parameters, and that check refuses just the names that aren't listed. None succeeds without the check, though for the three routes that add shots, accounts and tokens, only their writes are covered.

Checked on every call: that the elements' order puts users first, and that spoiling and the rest of planning don't overflow or index out of range. A failure there is a 500, and saves nothing.

The proofs stop at SQL, at text and JSON, and at how a handler turns its request into a call and the answer into a reply. So these are only tested:
- That a shot's cut, elements and version go into its rows and come back, that the right rows are locked and loaded, and that every row that has changed is written.
- That a change is saved whole or not at all through crashes and races, even between two servers.
- That each shot has a queue of its own, so that a busy one doesn't hold up the others.
- That each route makes the change that was asked for, and that a department's list has the right shots. After each step of random runs of deliveries, redos, finishes, withdrawals, cuts, revisions, corrections, deletions and restarts, the server's shots, plans and lists are compared with a frame-by-frame model.
- Reading and writing frames, speeds and JSON, and reading an element's name, department and inputs, which the claims do as the code does. Plans, previews and refusals of 1,500 random shots are compared with the model.
- That a preview is of the cut that its query asks for, and that each route lists just the parameters that it reads.
- That a free extension is itself within the quota, and how long planning and spoiling take.
- That spoiling counts its reads and comparisons as above, and so that no redo, revision or delivery of stale frames is refused short of the quotas.
- That a department owes nothing after finishing unless it delivered a stale frame, that a right `count` is refused only as a delivery would be, and finishing's 400s and 404s. Finishing is also compared with the model on random shots that are partly stale.
- That `version_differs` comes in its place among the refusals, that a new shot is at version 1, and that a shot's description and a department's list show its version.
- That an existing database opens with its shots at version 1, and one from before stale work with nothing stale.
- That an earlier build's migrations fail on a database that this one has opened. The earlier builds themselves aren't run.
- That only a real loop is refused as a `cycle`, and whether a refusal says `before_simulation_start` or `frame_out_of_range`.
- Signing in, and that only a coordinator adds, revises or deletes a shot, or changes its cut.
- The largest shots that the quotas allow.
