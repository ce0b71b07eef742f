// Plans a small voyage with the library. In a project of your own, write `import ship/restow`.
import /restow { Container, Plug, Stack, Voyage }

fn main() {
  voyage = Voyage {
    ports: ["Rotterdam", "Hamburg", "Aarhus", "Oslo"],
    stacks: [Stack { height: 3, max_weight: 70_000, plugs: [Plug { tier: 0 }] }],
    containers: [
      Container {
        id: "FISH",
        length: :forty,
        weight: 18_000,
        origin: 0,
        destination: 2,
        is_reefer: true,
      },
      Container { id: "STEEL", length: :forty, weight: 31_000, origin: 1, destination: 3 },
    ],
  }

  match restow.plan(voyage, max_restows: 2) {
    :planned(solution) => {
      Console.print("restows: {solution.plan.restows}, optimal: {solution.is_optimal()}")
      for port, call in solution.plan.calls {
        for move in call.moves {
          id = voyage.containers[move.container].id
          Console.print("{voyage.ports[port]}: {move.action} {id} at tier {move.slot.tier}")
        }
      }
    }
    :impossible(port, obstacle) => Console.print("can't leave {voyage.ports[port]}: {obstacle}")
    :needs_more_than(cap) => Console.print("it needs more than {cap} restows")
    :undecided(_) | :undecided_within(_) => Console.print("try a higher effort")
  }
}
