// The celebrations that a family starts with. They can change or replace any of them.
import ./party { Idea, Task }

const hometown = "Our parents’ town"
const city = "The city"
const lake = "The lake"

pub const usual_ideas: List<Idea> = [
  Idea {
    name: "Cake and old photos",
    picture: :cake,
    place: hometown,
    cost: 120,
    tasks: [Task { job: :cake, hours: 3, hire: 60 }, Task { job: :slideshow, hours: 4 }],
  },
  Idea {
    name: "Picnic in the park",
    picture: :picnic,
    place: hometown,
    cost: 350,
    tasks: [
      Task { job: :invitations, hours: 2 },
      Task { job: :cooking, hours: 5, hire: 250 },
      Task { job: :cake, hours: 3, hire: 60 },
      Task { job: :cleanup, hours: 1 },
    ],
  },
  Idea {
    name: "Garden party",
    picture: :garden,
    place: hometown,
    cost: 900,
    tasks: [
      Task { job: :invitations, hours: 3, hire: 90 },
      Task { job: :cooking, hours: 8, hire: 600 },
      Task { job: :decorating, hours: 4, hire: 200 },
      Task { job: :toast, hours: 2 },
      Task { job: :cleanup, hours: 3, hire: 120 },
    ],
  },
  Idea {
    name: "Dinner in a private room",
    picture: :dinner,
    place: city,
    cost: 1400,
    tasks: [
      Task { job: :bookings, hours: 2 },
      Task { job: :slideshow, hours: 4, hire: 150 },
      Task { job: :toast, hours: 2 },
    ],
  },
  Idea {
    name: "Weekend at a lake house",
    picture: :cabin,
    place: lake,
    cost: 2000,
    tasks: [
      Task { job: :bookings, hours: 3 },
      Task { job: :cooking, hours: 8, hire: 450 },
      Task { job: :cake, hours: 3, hire: 60 },
      Task { job: :slideshow, hours: 4, hire: 150 },
      Task { job: :cleanup, hours: 2, hire: 120 },
    ],
  },
  Idea {
    name: "Dinner dance with a band",
    picture: :dance,
    place: city,
    cost: 4800,
    tasks: [
      Task { job: :bookings, hours: 6, hire: 400 },
      Task { job: :invitations, hours: 4, hire: 120 },
      Task { job: :decorating, hours: 5, hire: 350 },
      Task { job: :slideshow, hours: 4, hire: 150 },
      Task { job: :toast, hours: 2 },
    ],
  },
]
