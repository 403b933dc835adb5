// The seven neighbors, in order down the canal. They're the same in every valley, but for their
// habits.
import ./water { Farm }

pub type Headwear = kerchief | straw_hat | braids | beard | topknot | cap | gray_bun

pub table Neighbor | title: Str | crop: Str         | color: Literal | skin: Str | headwear: Headwear {
  rosa             | "Rosa"     | "scarlet runners" | "#dd3b35"      | "#e9b384" | :kerchief
  otto             | "Otto"     | "wax beans"       | "#e5ad0c"      | "#f8d3b0" | :straw_hat
  priya            | "Priya"    | "purple pods"     | "#9048b8"      | "#c58a58" | :braids
  bram             | "Bram"     | "lima beans"      | "#58a322"      | "#f5c4a0" | :beard
  yuki             | "Yuki"     | "pink adzukis"    | "#ee6aa4"      | "#f6dab4" | :topknot
  idris            | "Idris"    | "tiger beans"     | "#ee7a1a"      | "#a06a42" | :cap
  ines             | "Ines"     | "jade beans"      | "#12967f"      | "#ddaa80" | :gray_bun
}

pub fn neighbor_at(farm: Farm) -> Neighbor { Neighbor.all[farm] }
