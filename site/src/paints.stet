// The colors of a room. They're all dark, so that the hooks and the tape stand out.
import ./song { Seed }

pub table Paint | ceiling: Literal | wall_top: Literal | wall_foot: Literal | paneling: Literal
    | panel: Literal | trim: Literal | rail: Literal | cornice: Literal | door: Literal
    | door_panel: Literal | frame: Literal | curtain: Literal | quilt: Literal {
  moss  | "#0b1c1a" | "#122c29" | "#225044" | "#1a3d36" | "#15332e" | "#2c5c4d" | "#356a58" | "#254e42" | "#1d453c" | "#183b34" | "#3d7562" | "#7a5a2e" | "#c9823f"
  dusk  | "#151029" | "#201942" | "#3a2b62" | "#2a2150" | "#241c47" | "#40326e" | "#4a3a7c" | "#352a60" | "#2f255a" | "#29204f" | "#52438a" | "#5c2f5e" | "#c2506a"
  ocean | "#0a172b" | "#102443" | "#1d4470" | "#16335a" | "#122b4e" | "#26507f" | "#2e5d90" | "#1f436e" | "#183a66" | "#143258" | "#38699e" | "#2f6a6a" | "#d1a03c"
  plum  | "#220d1e" | "#37152f" | "#61284c" | "#491d3c" | "#3f1834" | "#6e3058" | "#7d3a64" | "#5e284b" | "#542244" | "#4a1d3c" | "#8a4670" | "#35467a" | "#5470c2"
  slate | "#14171d" | "#20252f" | "#3b4452" | "#2c333f" | "#252b36" | "#46505f" | "#515c6d" | "#3a4351" | "#323a47" | "#2b323e" | "#5c6879" | "#7a3a34" | "#4f9a62"
}

// Song 1's is dusk.
pub fn paint_for(song: Seed) -> Paint { Paint.all[song % 5] }
