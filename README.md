# Frames Each Department Owes

This is an HTTP service for a film's visual effects. When the edit changes a shot's cut, it tells each effects department exactly which frames it still owes, and how far the cut can grow before anyone has new work.

A coordinator records how the shot's elements feed one another, through speed changes, holds, dissolves, blur and simulations. Artists then deliver frames. When a redo or a revision spoils delivered frames, they're owed again.

## Running it

The commands on this page run in order, in one shell, from the project's top folder. These build the server, start it in the background, and wait until it's ready:

    stet build
    export ADMIN_TOKEN=$(openssl rand -hex 16)
    kit/bin/with-database tmp/main > server.log 2>&1 &
    server=$!
    curl -s --retry 30 --retry-delay 1 --retry-connrefused 127.0.0.1:8080/healthz; echo

`with-database` starts a Postgres for trying things out, and keeps its files in data/. For real use, set `DATABASE_URL` to a database on Postgres 14 or later, such as `postgres://user:password@localhost/frames`, and run tmp/main by itself. The server makes its own tables, and several copies can share them. It listens on `HOST` and `PORT`, which are 127.0.0.1 and 8080 unless you set them.

`ADMIN_TOKEN` signs in the first coordinator, whose account is 1. To replace that token, change the setting and restart.

## An example

These two functions call the server, with any token or as the admin:

    as() { token=$1 route=$2; shift 2; curl -s "127.0.0.1:8080$route" -H "Authorization: Bearer $token" "$@"; echo; }
    api() { as "$ADMIN_TOKEN" "$@"; }

The coordinator adds a shot. Its comp reads a plate with a frame of blur on each side, and smoke at half speed. The smoke starts at frame 921, and needs a camera track.

    api /shots --json '{
      "name": "boom", "cut": {"first": 1001, "last": 1008}, "output": "comp",
      "elements": [
        {"name": "plate", "kind": "plate", "filmed": "900-1100"},
        {"name": "track", "kind": "render", "department": "matchmove", "inputs": [{"from": "plate"}]},
        {"name": "smoke", "kind": "simulation", "department": "fx", "start": 921, "inputs": [{"from": "track"}]},
        {"name": "comp", "kind": "render", "department": "comp", "inputs": [
          {"from": "plate", "before": 1, "after": 1},
          {"from": "smoke", "retime": {"at": 1001, "shows": 1001, "speed": "1/2", "blend": true}}]}]}'

The reply is the shot's plan. It says that for those eight frames, fx and matchmove each owe 85.

Next the coordinator adds an account for an fx artist, and makes a token for it:

    id=$(api /accounts --json '{"name": "Ann", "role": "artist", "department": "fx"}' | tr -dc 0-9)
    ann=$(api "/accounts/$id/token" -X POST | cut -d '"' -f 4)
    as "$ann" /departments/fx/owed

Ann's list has what her department owes:

```json
{"items": [{"shot": "boom", "version": 1, "count": 85, "missing": {"smoke": "921-1005"}}]}
```

She delivers the smoke, and the coordinator records the other two deliveries. Then the client asks for eight more frames, so the coordinator previews that cut:

    api /shots/boom/elements/track/deliveries --json '{"frames": "921-1006"}'
    as "$ann" /shots/boom/elements/smoke/deliveries --json '{"frames": "921-1020", "saved_states": "990"}'
    api /shots/boom/elements/comp/deliveries --json '{"frames": "1001-1012"}'
    api '/shots/boom/preview?last=1016'

The reply says that three frames are free, and what the rest would cost:

```json
"new_work": {"comp": {"count": 4, "missing": {"comp": "1013-1016"}},
             "matchmove": {"count": 3, "missing": {"track": "1007-1009"}}},
"free_extension": {"head": 0, "tail": 3, "cut": {"first": 1001, "last": 1011}}
```

A cut that goes too far gets a 422, and isn't saved:

    api /shots/boom/cut -X PUT --json '{"first": 1001, "last": 1100}'

```json
{"error": "the cut needs frames of plate that were never filmed", "code": "never_filmed",
 "element": "plate", "frames": "1101",
 "chain": [{"element": "comp", "frame": 1100}, {"element": "plate", "frame": 1101}]}
```

If matchmove redoes a frame of the track, the work that was built on it goes stale, and the shot's version rises to 2:

    api /shots/boom/elements/track/deliveries --json '{"frames": "1003", "redo": true}'

```json
"smoke": {"required": "990-1005", "delivered": "921-1002", "saved_states": "990",
          "stale": "1003-1020", "stale_states": ""}
```

A late retry of Ann's delivery can't clear that work if it names the version that she saw. It gets a 409 with the code `version_differs`:

    as "$ann" /shots/boom/elements/smoke/deliveries --json '{"frames": "921-1020", "version": 1}'

Once she has redone the three frames that the cut needs, one request finishes the shot for fx. Only the comp department owes anything after that.

    as "$ann" /shots/boom/departments/fx/deliveries --json '{"count": 3, "version": 2}'

To end the example, delete the shot and stop the server:

    api /shots/boom -X DELETE
    kill $server

## Describing a shot

Ranges include both ends, and a set of frames is text such as `"1001-1048,1060"`. The cut counts the frames of the `output` element.

| An element's `kind` | Its fields, besides `name` |
|-|-|
| `plate` | `filmed`. It's on hand, unless it has a `department` that must scan it |
| `render` | `department`, and any `inputs` |
| `simulation` | `department`, `start`, and any `inputs` |

| An input's field | Meaning |
|-|-|
| `from` | The element that's read. With nothing else, each frame reads the frame of the same number |
| `retime` | The user's frame `at` `shows` this frame of the input, which plays at `speed`: `"1/3"`, `0.5`, `-1` for reverse, or `0` for a held frame. A position between two frames reads the earlier one, or both with `"blend": true` |
| `before`, `after` | How many neighboring frames of the input are read too |
| `during` | The `first` and `last` of the user's frames that read this input. Use overlapping ones for a dissolve, and one input for each piece of a speed ramp |

## Stale work

Delivered work goes stale when a frame that it was built on changes.

| This request | Changes |
|-|-|
| A delivery with `"redo": true` | Its frames, and the frames of its saved states |
| A revision | Every frame of an element whose `kind` or `start` differs, and otherwise the frames whose set of inputs differs |
| A revision with `"correction": true` | No frame, since it only mends the description |

For one frame, an input is its `from`, its exact position before rounding, `blend`, `before` and `after`. Order, repeats and spelling don't matter, and a simulation reads nothing before its start. Renaming an element changes its readers' `from`, so send that as a correction.

A changed frame is spoiled. So is any frame that reads a spoiled one, and every later frame of a simulation, even past a saved state. That passes through frames and elements that are undelivered or unused. Deliveries and saved states at spoiled frames go stale in the same change, except for those that the request itself delivers.

- `delivered` and `saved_states` show only good work. A stale frame counts as undelivered, and a simulation can't resume from a stale state. If that would leave the cut impossible, the change is refused.
- Work stays stale until it's delivered or withdrawn, even if the revision is undone. Till then it counts for `has_work`.
- A stale frame that's delivered without `redo` is a new picture. It spoils the frames of other elements that read it, and onward, but nothing of its own element. No other plain delivery spoils anything.

## Finishing a shot

One request delivers every frame that a department owes for the saved cut, on all of its elements, including any plate that it has to scan.

- `count` is how many frames the sender believes that the department owes. If it owes another number when the change takes its turn, the reply is a 409 with the code `count_differs`. A department that owes nothing may send 0, which changes nothing.
- A `count` that's absent, negative or not a whole number gets a 400, and so does any other field but `version`. A department that has no element in the shot gets a 404.
- It's one plain delivery, with no saved states. A delivery's quotas and refusals apply to all of it together.
- The department then owes nothing, unless it owed stale frames and their new pictures spoil other work of its own. The plan in the reply shows that work as owed.

## Versions

Each shot has a `version`, which is 1 when it's added. It's in every plan, preview and entry of a department's list, and in `GET /shots/:shot`. While it stays the same, nobody comes to owe a frame that they didn't owe before.

- It rises by one with each accepted cut, revision, correction, redo or withdrawal, even one that alters nothing. Any other delivery, or a finish, raises it only if it makes work stale. So a render farm can deliver frame by frame under one version.
- The body of any of those may have the `version` that its sender saw. If the shot is at another when the change takes its turn, the reply is a 409 with the code `version_differs`, and nothing is saved. That comes after any 400, 403 or 404, and before `count_differs` and any 422.
- A `version` that isn't a whole number from 1 up, including `null`, gets a 400. `POST /shots` ignores the field whatever its value, so a shot can be copied as it's shown. A deletion reads no body, and can't name a version.

**A request with no `version` is applied to the shot as it then is,** whatever its sender saw. So an old delivery that's sent again can clear stale work with nothing redone, a finish can sign off frames that nobody saw if their total is the same, and one coordinator's revision can undo another's and make work stale.

A shot that's deleted and added again starts at 1, so a request that was meant for the old shot can match the new one's version.

## Routes

Send a token as `Authorization: Bearer …`. Everyone who's signed in may read everything.

| Route | Who | What it does |
|-|-|-|
| `POST /accounts` | coordinator | Adds `{name, role}`. The role is `coordinator`, or `artist` with a `department` |
| `POST /accounts/:id/token` | coordinator | Makes a token, and ends the account's last one. Account 1 gets a 409, since its token is a setting |
| `POST /shots` | coordinator | Adds a shot |
| `PUT /shots/:shot/cut` | coordinator | Saves `{first, last}` |
| `PUT /shots/:shot/elements` | coordinator | Replaces `{output, elements}`, which may be a `correction` |
| `DELETE /shots/:shot` | coordinator | Deletes a shot and its deliveries |
| `POST /shots/:shot/elements/:element/deliveries` | its department, or a coordinator | Adds `{frames, saved_states}`, or either one, which may be a `redo` |
| `POST /shots/:shot/elements/:element/withdrawals` | the same | Takes those back, whether they're good or stale |
| `POST /shots/:shot/departments/:department/deliveries` | that department, or a coordinator | Delivers all that the department owes, if that's `{count}` frames |
| `GET /shots`, `GET /shots/:shot` | anyone | The shots' names, and one shot as it was described |
| `GET /shots/:shot/plan` | anyone | What the `departments` owe, the `free_extension`, and what's required of the `elements` |
| `GET /shots/:shot/preview?first=&last=` | anyone | The plan for another cut, with the `new_work` that it adds and the saved cut's `free_extension`. An end that's left out stays where it is. An empty value gets a 400 whose `field` names it |
| `GET /departments/:department/owed` | anyone | What a department owes on each of its shots |

A list takes a `?limit=`, and has `items`, and a `next` to send as `?after=`. Only lists and previews take query parameters. Every route but `/healthz` refuses one that it doesn't take, with a 400 whose `field` names it.

Adding or changing a shot replies with its plan. A 422's `code` is `never_filmed`, `before_simulation_start` or `frame_out_of_range`, which come with a chain, or else `cycle`, `unknown_element`, `duplicate_element`, `impossible_frames`, `not_a_simulation`, `has_work`, `too_large` or `too_fragmented`.

A 500 or a 503 that says "it may have been done" isn't a refusal, so read the plan before you send that change again, unless it names a version.

## Limits

Frame numbers run from -10,000,000 to 10,000,000. A shot may have 1,000 elements, in a request of 1 MiB, and 200,000 separate runs of delivered frames and saved states. Good runs and stale runs are counted apart.

A cut may make 500,000 reads, and one that makes more gets `too_large`. Each of an element's inputs counts the element's required frames that are inside its `during`:
- An unbroken run of frames is one read, however long it is. So length alone never reaches the quota through normal speed, reverse, slow motion, held frames, blur or a run-up.
- If the input plays faster than normal, forward or backward, each frame is a read. So it is for every input of an element that's behind a fast one, directly or through others.

The quota can hide a chain, since a cut that reaches it before the trace gets to its unfilmed frames gets `too_large`. It can also shorten a free extension, and the reply doesn't say so.

Spoiling has two quotas of its own, and length alone reaches neither. A change that's over one gets `too_large`, and saves nothing.
- It may make 2,000,000 reads. Each input counts the separate runs of spoiled frames and new pictures in the element that it reads, from the least frame that it can read to the greatest. A run is one read at any speed.
- A revision may make 2,000,000 comparisons. Each distinct input that it adds, removes or rewrites is compared with those on the other side of the revision that have the same `from`, `blend`, `before` and `after`, and an overlapping `during`. So an element could have 1,000 retimes of one plate at once, and have them all replaced.

## Upgrading

Once this build has opened a database, no build from before shots had versions starts on it. Stop any such copies that are already running when you upgrade. They'd go on serving, and their changes don't raise a shot's version. Those from before stale work also spoil nothing, and can leave frames both good and stale.

## What's proved, and what's tested

`stet prove --thorough` proves the claims in src/, and `stet test --thorough --scripts` runs the tests. NOTES.md lists the rules that they guard.

These are proved, from a shot as it's been loaded to the plan that's returned and the rows that are handed over to be written:
- **Plans.** Each element requires exactly the frames that the cut and its users read, and a simulation's run-up to them. Each department is asked for exactly those of its required frames that have no good delivery. A preview's `new_work` is exactly what the proposed cut owes and the saved cut doesn't.
- **The free extension.** It adds no work, and one more frame at either end would add work, need a frame that can't exist, or be over the quota.
- **Refused cuts.** No route saves a cut that needs a frame that can't exist. Planning refuses a cut only for that or for the quota on reads, and a refusal's chain has only true steps.
- **Work.** A change saves the work that the shot had, plus what it delivers, less what it withdraws. It makes exactly the work that it spoils stale, and never makes work both good and stale. Stale work is only good again once it's delivered.
- **Finishing.** It delivers exactly the frames that the department owed when the shot was loaded, and only if `count` is their total.
- **Versions.** A change that names a version is saved only if the shot is at that version. The version rises as this page says, and nobody comes to owe a frame while it stays the same.
- **Routes.** A shot is only changed after waiting its turn and asking for its lock. An artist delivers and withdraws only on their own department's elements. No route writes until its query has been checked against a list of parameters.

The proofs about revisions and rows assume that each of a shot's elements has a name of its own, and is stored under that name. A shot that repeats a name is refused.

Every call checks that the elements' order puts users first, and that spoiling and planning don't overflow or index out of range. A failure there is a 500, and saves nothing.

The proofs stop at SQL, at text and JSON, and at how a handler turns its request into a call and the answer into a reply. So these are only tested:
- Each route makes the change, or previews the cut, that was asked for, and a department's list has the right shots. The server is compared with a frame-by-frame model after each step of long random runs of changes, and so are the plans of 1,500 random shots.
- The right rows are locked, loaded and written, and a change is saved whole or not at all through crashes and races, even between two servers. A busy shot's queue doesn't hold up the others.
- Frames, speeds and JSON are read and written correctly. So are an element's name, department and inputs, which the claims read as the code does.
- Signing in finds the right caller and department, and only a coordinator adds, revises or deletes a shot, or changes its cut.
- Refusals come in their order and with the right codes, only a real loop is a `cycle`, and each route lists just the query parameters that it reads.
- A free extension is itself within the quota, spoiling counts its quotas as this page says, and the largest shots are answered in time.
- A department owes nothing after finishing unless it delivered a stale frame, and a right `count` is refused only as a delivery would be.
- A new shot is at version 1, and its description and a department's list show its version.
- Older databases open, and an earlier build's migrations fail on a database that this build has opened. The earlier builds themselves aren't run.
