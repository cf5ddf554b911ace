// The sample clients that the tests in this folder share.
import server/scenarios { write_file }

// A client's two files, which go in the folder c, and the periods that it's adopted with.
pub data SampleClient {
  assets: Text,
  events: Text = no_events,
  periods: Text,
  year_end: Text = "12-31",
  through: Text,
}

pub fn SampleClient.adopt(self) -> Text {
  "adopt c --periods {@periods} --year-end {@year_end} --through {@through}"
}

// Two sets of headings for events.csv.
pub const no_events = "asset,date,event,amount,life_months,share\n"
pub const sales = "asset,date,event,share,proceeds\n"

// The old module's rounding leaves a cent on the lathe.
pub const workshop = SampleClient {
  assets: """
    asset,in_service,cost,final_value,life_months,method,rate
    lathe,2018-05-01,100.00,0.00,36,equal,
    van,2019-02-01,10000.00,1000.00,48,declining,40%

    """,
  periods: "yearly",
  through: "2019-12-31",
}

// The workshop's assets.csv, with a class for each asset.
pub fn classed(lathe: Str, van: Str) -> Text {
  workshop.assets
    .replace("rate", "rate,class")
    .replace("equal,", "equal,,{lathe}")
    .replace("40%", "40%,{van}")
}

// It has several classes, and disposals on both sides of the handover.
pub const shop = SampleClient {
  assets: """
    asset,in_service,cost,final_value,life_months,method,rate,class
    van,2024-01-10,24000.00,0.00,48,equal,,Vehicles
    laptops,2025-01-20,5000.00,300.00,36,equal,,Office
    desk,2024-01-01,1200.00,0.00,60,equal,,Office
    tills,2021-05-03,1200.01,0.00,3,equal,,
    press,2026-01-05,12000.00,0.00,60,equal,,Office

    """,
  events: """
    asset,date,event,amount,life_months,share,proceeds
    van,2026-02-15,disposal,,,100%,13000.00
    laptops,2025-08-01,disposal,,,1 of 3,900.00
    desk,2025-05-01,disposal,,,100%,500.00
    tills,2026-03-01,disposal,,,1 of 2,
    press,2026-05-20,improvement,1900.00,,,

    """,
  periods: "quarterly",
  through: "2025-12-31",
}

// The press moves to another class, and the van brought in less.
pub fn correct_shop() {
  write_file("c/assets.csv", shop.assets.trim_suffix("Office\n") + "Plant\n")
  write_file("c/events.csv", shop.events.replace("13000.00", "11500.00"))
}

// It has revised its final values, on both sides of the handover.
pub const bakery = SampleClient {
  assets: """
    asset,in_service,cost,final_value,life_months,method,rate,class
    van,2024-01-10,24000.00,4000.00,48,equal,,Vehicles
    laptops,2025-01-20,5000.00,300.00,36,equal,,Office
    tills,2024-01-03,1200.00,200.00,12,equal,,Office
    oven,2025-01-06,9000.00,500.00,48,declining,30.0%,Plant
    racks,2026-01-05,10000.00,1000.00,18,equal,,Plant

    """,
  events: """
    asset,date,event,amount,life_months,share,proceeds
    van,2026-02-15,revised_final_value,6000.00,,,
    laptops,2025-08-01,revised_final_value,0.00,,,
    tills,2026-05-10,revised_final_value,50.00,,,
    oven,2026-01-01,revised_final_value,4500.00,,,
    racks,2026-04-20,revised_final_value,2000.01,,,
    racks,2026-04-20,disposal,,,1 of 4,1500.00
    racks,2026-10-01,disposal,,,1 of 2,

    """,
  periods: "quarterly",
  through: "2025-12-31",
}

// It has one van, which opens 2025 at 7,000.00.
pub const courier = SampleClient {
  assets: """
    asset,in_service,cost,final_value,life_months,method,rate,class
    van,2023-01-01,10000,4000,48,equal,,Vehicles

    """,
  periods: "yearly",
  through: "2024-12-31",
}

pub const van_sold = "{sales}van,2025-03-01,disposal,100%,8000\n"

// Its year ends inside a month, and it has an id and a class that look like numbers.
pub const pottery = SampleClient {
  assets: """
    asset,in_service,cost,final_value,life_months,method,rate,class
    007,2024-04-06,10000.00,1000.00,42,equal,,0150
    kiln,2024-10-05,6000.00,0.00,24,declining,40.0%,Plant

    """,
  events: """
    asset,date,event,amount,life_months,share,proceeds
    007,2025-04-06,disposal,,,1 of 4,2000.00
    kiln,2025-01-06,improvement,900.00,,,

    """,
  periods: "monthly",
  year_end: "04-05",
  through: "2025-04-05",
}
