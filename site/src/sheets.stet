// Every figure here is made up. They're meant to be plausible, and come from no survey.
import ./catalog { Fault, Sheet, Symptom }

pub const washer = Sheet {
  price: 700_00,
  life_years: 12,
  kwh_a_year: 220,
  symptoms: [
    Symptom { name: "Won't drain", question: "Is water left in the drum?" },
    Symptom { name: "Won't turn", question: "Does the drum stay still?" },
    Symptom { name: "Noisy", question: "Was it grinding or rumbling?" },
    Symptom { name: "Door", question: "Is the door stuck, or not locking?" },
    Symptom { name: "Lights", question: "Are the lights dead or flashing?" },
    Symptom { name: "Smell", question: "Is there a burning smell?" },
  ],
  faults: [
    Fault {
      name: "Drain pump",
      cause: :blockage,
      share: 22,
      part: 55,
      labor: 130,
      is_easy: true,
      signs: [9, 3, 5, 4, 3, 1],
    },
    Fault {
      name: "Door lock",
      cause: :electrics,
      share: 14,
      part: 45,
      labor: 120,
      is_easy: true,
      signs: [2, 7, 1, 9, 5, 1],
    },
    Fault {
      name: "Drive belt",
      cause: :wear,
      share: 12,
      part: 25,
      labor: 125,
      is_easy: true,
      signs: [2, 9, 2, 1, 1, 4],
    },
    Fault {
      name: "Motor",
      cause: :wear,
      share: 16,
      part: 210,
      labor: 170,
      signs: [2, 9, 4, 1, 4, 6],
    },
    Fault {
      name: "Control board",
      cause: :electrics,
      share: 20,
      part: 180,
      labor: 130,
      signs: [4, 6, 1, 4, 9, 3],
    },
    Fault {
      name: "Drum bearings",
      cause: :wear,
      share: 16,
      part: 160,
      labor: 420,
      signs: [1, 2, 9, 1, 1, 2],
    },
  ],
}

pub const dryer = Sheet {
  price: 750_00,
  life_years: 13,
  kwh_a_year: 650,
  symptoms: [
    Symptom { name: "No heat", question: "Do the clothes stay cold?" },
    Symptom { name: "Won't turn", question: "Does the drum stay still?" },
    Symptom { name: "Noisy", question: "Was it squealing or thumping?" },
    Symptom { name: "Cuts out", question: "Does it stop partway through?" },
    Symptom { name: "Lights", question: "Are the lights dead or flashing?" },
    Symptom { name: "Smell", question: "Is there a burning smell?" },
  ],
  faults: [
    Fault {
      name: "Vent duct",
      cause: :blockage,
      share: 18,
      part: 30,
      labor: 130,
      is_easy: true,
      signs: [3, 1, 1, 7, 2, 5],
    },
    Fault {
      name: "Thermal fuse",
      cause: :electrics,
      share: 16,
      part: 20,
      labor: 125,
      is_easy: true,
      signs: [9, 5, 1, 3, 2, 1],
    },
    Fault {
      name: "Heating element",
      cause: :electrics,
      share: 22,
      part: 95,
      labor: 155,
      signs: [9, 1, 1, 1, 1, 3],
    },
    Fault {
      name: "Drum rollers",
      cause: :wear,
      share: 18,
      part: 70,
      labor: 170,
      signs: [1, 3, 9, 1, 1, 2],
    },
    Fault {
      name: "Motor",
      cause: :wear,
      share: 13,
      part: 240,
      labor: 210,
      signs: [4, 9, 5, 6, 1, 6],
    },
    Fault {
      name: "Control board",
      cause: :electrics,
      share: 13,
      part: 230,
      labor: 130,
      signs: [5, 5, 1, 6, 9, 2],
    },
  ],
}

pub const dishwasher = Sheet {
  price: 700_00,
  life_years: 10,
  kwh_a_year: 260,
  symptoms: [
    Symptom { name: "Won't drain", question: "Is water left in the bottom?" },
    Symptom { name: "Dirty", question: "Do the dishes come out dirty?" },
    Symptom { name: "Leaks", question: "Is there water on the floor?" },
    Symptom { name: "No heat", question: "Are the dishes cold at the end?" },
    Symptom { name: "Noisy", question: "Was it humming or grinding?" },
    Symptom { name: "Lights", question: "Are the lights dead or flashing?" },
  ],
  faults: [
    Fault {
      name: "Drain pump",
      cause: :blockage,
      share: 24,
      part: 50,
      labor: 130,
      is_easy: true,
      signs: [9, 5, 2, 2, 6, 3],
    },
    Fault {
      name: "Spray arm",
      cause: :blockage,
      share: 14,
      part: 35,
      labor: 95,
      is_easy: true,
      signs: [1, 9, 2, 1, 2, 1],
    },
    Fault {
      name: "Door seal",
      cause: :wear,
      share: 12,
      part: 30,
      labor: 110,
      is_easy: true,
      signs: [1, 1, 9, 1, 1, 1],
    },
    Fault {
      name: "Heater",
      cause: :electrics,
      share: 16,
      part: 90,
      labor: 150,
      signs: [1, 6, 1, 9, 1, 4],
    },
    Fault {
      name: "Wash motor",
      cause: :wear,
      share: 18,
      part: 210,
      labor: 190,
      signs: [2, 9, 3, 4, 8, 2],
    },
    Fault {
      name: "Control board",
      cause: :electrics,
      share: 16,
      part: 190,
      labor: 130,
      signs: [4, 4, 1, 5, 1, 9],
    },
  ],
}

pub const fridge = Sheet {
  price: 1400_00,
  life_years: 14,
  kwh_a_year: 480,
  symptoms: [
    Symptom { name: "Warm freezer", question: "Is the freezer warm as well?" },
    Symptom { name: "Frost", question: "Is frost building up inside?" },
    Symptom { name: "Clicking", question: "Does it click every few minutes?" },
    Symptom { name: "Never rests", question: "Does it run without a break?" },
    Symptom { name: "Puddles", question: "Is water pooling inside?" },
    Symptom { name: "Lights", question: "Is the display dead or flashing?" },
  ],
  faults: [
    Fault {
      name: "Start relay",
      cause: :electrics,
      share: 16,
      part: 35,
      labor: 135,
      is_easy: true,
      signs: [9, 1, 9, 1, 3, 1],
    },
    Fault {
      name: "Door gasket",
      cause: :wear,
      share: 12,
      part: 75,
      labor: 115,
      is_easy: true,
      signs: [3, 7, 1, 8, 5, 1],
    },
    Fault {
      name: "Defrost drain",
      cause: :blockage,
      share: 16,
      part: 20,
      labor: 150,
      is_easy: true,
      signs: [1, 5, 1, 2, 9, 1],
    },
    Fault {
      name: "Evaporator fan",
      cause: :wear,
      share: 20,
      part: 95,
      labor: 175,
      signs: [4, 6, 2, 8, 2, 1],
    },
    Fault {
      name: "Control board",
      cause: :electrics,
      share: 18,
      part: 260,
      labor: 150,
      signs: [7, 3, 4, 3, 2, 9],
    },
    Fault {
      name: "Compressor",
      cause: :wear,
      share: 18,
      part: 430,
      labor: 520,
      signs: [9, 1, 7, 5, 3, 1],
    },
  ],
}
