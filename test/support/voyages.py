"""Generates the voyages that more than one script plans."""
import random


def make_voyage(seed, stack_count, height, port_count, fill):
    """Tops the bay up to `fill` at each port, with cargo for random later ports."""
    rng = random.Random(seed)
    stacks = [{"height": height, "max_weight": 26000 * height} for _ in range(stack_count)]
    for stack in stacks[::3]:
        stack["plugs"] = [{"tier": 1}, {"tier": 2, "end": "aft"}]
    containers, destinations = [], []
    for port in range(port_count - 1):
        destinations = [destination for destination in destinations if destination > port]
        while len(destinations) < fill * stack_count * height:
            destinations.append(rng.randint(port + 1, port_count - 1))
            for length in rng.choice([[40], [40], [20, 20]]):
                containers.append({
                    "id": f"C{len(containers)}",
                    "length": length,
                    "weight": rng.randint(3000, 25000),
                    "origin": f"P{port}",
                    "destination": f"P{destinations[-1]}",
                    "reefer": rng.random() < 0.03,
                })
    ports = [f"P{port}" for port in range(port_count)]
    return {"ports": ports, "stacks": stacks, "containers": containers}


def large_bay():
    """Its reefers need nearly all of its plugs, and its plans aren't proved optimal."""
    return make_voyage(3, stack_count=24, height=20, port_count=20, fill=0.9)


def plugged(voyage):
    for stack in voyage["stacks"]:
        stack["plugs"] = [{"tier": 1}, {"tier": 2}]
    return voyage


def full_bay(seed):
    return plugged(make_voyage(seed, stack_count=24, height=20, port_count=20, fill=1.0))


def from_departure(voyage, plan, port):
    stowage = plan["ports"][port - 1]["departure"]
    return {**voyage, "arrival": {"port": voyage["ports"][port], "stowage": stowage}}
