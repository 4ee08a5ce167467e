// The thermal model, which thermal.py implements. Nothing is proved about it, so each of its
// answers is checked as it arrives.
import glue
import ./grid { Grid }
import ./job { Shape }

// The meshed casting, which the model keeps between simulations.
pub foreign type Mesh

pub port Thermal {
  // Fails if a shape is too thin to show on the grid.
  mesh(shapes: [Shape], grid: Grid, cell_mm: Int) -> Mesh fails glue.LibraryError

  // Says which cells are metal, by z, y and x.
  Mesh.metal(self, grid: Grid) readonly -> List<List<List<Bool>>>
    guarded claim grid.is_size_of(result)
}
