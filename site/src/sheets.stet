// Every figure here is made up. They're meant to be plausible, and come from no survey.
import ./catalog { Fault, Sheet, Symptom }

pub const washer = Sheet {
  price: 700_00,
  life_years: 12,
  kwh_a_year: 220,
  symptoms: [
    Symptom { name: "Won't drain", question: "Is water left in the drum?" },
    Symptom { name: "Won't turn", question: "Does the drum stay still?" },
    Symptom { name: "Noisy", question: "Was it grinding or rumbling?" },
    Symptom { name: "Door", question: "Is the door stuck, or not locking?" },
    Symptom { name: "Lights", question: "Are the lights dead or flashing?" },
    Symptom { name: "Smell", question: "Is there a burning smell?" },
  ],
  faults: [
    Fault {
      name: "Drain pump",
      cause: :blockage,
      share: 22,
      part: 55,
      labor: 130,
      is_easy: true,
      signs: [9, 3, 5, 4, 3, 1],
    },
    Fault {
      name: "Door lock",
      cause: :electrics,
      share: 14,
      part: 45,
      labor: 120,
      is_easy: true,
      signs: [2, 7, 1, 9, 5, 1],
    },
    Fault {
      name: "Drive belt",
      cause: :wear,
      share: 12,
      part: 25,
      labor: 125,
      is_easy: true,
      signs: [2, 9, 2, 1, 1, 4],
    },
    Fault {
      name: "Motor",
      cause: :wear,
      share: 16,
      part: 210,
      labor: 170,
      signs: [2, 9, 4, 1, 4, 6],
    },
    Fault {
      name: "Control board",
      cause: :electrics,
      share: 20,
      part: 180,
      labor: 130,
      signs: [4, 6, 1, 4, 9, 3],
    },
    Fault {
      name: "Drum bearings",
      cause: :wear,
      share: 16,
      part: 160,
      labor: 420,
      signs: [1, 2, 9, 1, 1, 2],
    },
  ],
}
