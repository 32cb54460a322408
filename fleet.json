[
  {
    "name": "A320",
    "length": 37600,
    "width": 3950,
    "doors": [
      { "name": "L1", "aft": 5000, "sill_full": 3380, "sill_empty": 3480 },
      { "name": "L4", "aft": 29500, "sill_full": 3450, "sill_empty": 3650 }
    ],
    "wing": [[12000, 0], [20700, 17900], [22200, 17900], [19000, 6300], [19000, 0]],
    "engines": [[[11200, 4550], [11200, 6950], [15600, 6950], [15600, 4550]]]
  },
  {
    "name": "B789",
    "length": 62800,
    "width": 5770,
    "doors": [
      { "name": "L1", "aft": 6300, "sill_full": 4240, "sill_empty": 4800 },
      { "name": "L2", "aft": 18400, "sill_full": 4420, "sill_empty": 4800 }
    ],
    "wing": [[21000, 0], [41500, 30050], [42500, 30050], [34500, 9900], [34000, 0]],
    "engines": [[[21200, 8100], [21200, 11700], [28000, 11700], [28000, 8100]]]
  },
  {
    "name": "E175",
    "length": 31700,
    "width": 3010,
    "doors": [{ "name": "L1", "aft": 4300, "sill_full": 2540, "sill_empty": 2640 }],
    "wing": [[11700, 0], [18400, 14350], [19600, 14350], [17100, 4500], [17100, 0]],
    "engines": [[[10500, 3300], [10500, 5000], [14200, 5000], [14200, 3300]]]
  }
]
