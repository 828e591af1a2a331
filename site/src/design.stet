// Everything that someone chooses about a gem.
import ./gem { Cut }
import ./outline { Outline }
import ./stone { Stone }

pub data Design { outline: Outline, stone: Stone = :ruby, cut: Cut = Cut {} }
