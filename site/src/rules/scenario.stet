// The traffic that a reader can choose from. Each aircraft is named for a bird of about its size.
import ./traffic { Flight, Traffic }

pub const morning_rush = Traffic {
  flights: [
    Flight { name: "Condor", weight: :super, ready: 0 },
    Flight { name: "Wren", weight: :light, ready: 10 },
    Flight { name: "Finch", weight: :light, ready: 30 },
    Flight { name: "Heron", weight: :heavy, ready: 80 },
    Flight { name: "Pipit", weight: :light, ready: 100 },
    Flight { name: "Gull", weight: :medium, ready: 120 },
    Flight { name: "Stork", weight: :heavy, ready: 170 },
    Flight { name: "Raven", weight: :medium, ready: 200 },
  ],
}
