"""For the scripts that fill memory with past rollouts, and then have to delete them."""
from harness import NIGHT, call, night_after, nights_at, send, wait_until

IDS = [f"{n:064}" for n in range(10_000)]


def put_crossings(ids, road_class, key=None):
    place = {"latitude": 51.5, "longitude": 0, "class": road_class, "has_crossing": True}
    call("POST", "/segments", {"segments": [{"id": name, **place} for name in ids]}, 204, key)


def set_minimum(road_class, level, key=None):
    call("PUT", f"/classes/{road_class}", {"safety_minimum": level}, key=key)


def roll_out(ids, night):
    return send("POST", "/rollouts", {"profile": "dim", "night": night, "segments": ids})


def set_up_tonight(ids, road_class):
    steps = [{"minutes_after_dusk": 30 * n, "level": 40} for n in range(48)]
    call("PUT", "/profiles/dim", {"steps": steps})
    set_minimum(road_class, 30)
    put_crossings(ids, road_class)
    assert roll_out(ids, NIGHT)[0] == 201


def fill():
    """Rolls out past nights until there's no room, and returns those rollouts' ids."""
    past = []
    while (reply := roll_out(IDS, night_after(-5 - len(past))))[0] == 201:
        past.append(reply[1]["id"])
    assert reply[1]["error"] == "no_room", reply
    return past


def delete(past):
    """Every other request has an idempotency key."""
    for n, rollout in enumerate(past):
        call("DELETE", f"/rollouts/{rollout}", status=204, key=None if n % 2 else f"end-{rollout}")
        call("GET", f"/rollouts/{rollout}", status=404)


def expect_tonight_at(level):
    wait_until(lambda: nights_at(level, [NIGHT]), 60)
