// The kinds of stone, and their colors.

// The three colors are for a facet that's in shadow, one that's lit, and one that's about to flash.
pub table Stone | title: Str | refractive_index: F64 | deep: Int | body: Int | bright: Int {
  ruby          | "Ruby"     | 1.77                  | 0x24000a  | 0xb50626  | 0xff3d62
  topaz         | "Topaz"    | 1.62                  | 0x351000  | 0xcf6d05  | 0xffc23d
  emerald       | "Emerald"  | 1.58                  | 0x001a10  | 0x02844d  | 0x35e8a0
  sapphire      | "Sapphire" | 1.77                  | 0x03062b  | 0x1138bd  | 0x4a96ff
  amethyst      | "Amethyst" | 1.54                  | 0x170329  | 0x6e1fb3  | 0xcb74ff
  diamond       | "Diamond"  | 2.42                  | 0x141a28  | 0x8395b0  | 0xdcebfa
}

pub data Color { red: Int, green: Int, blue: Int }

// The color of a facet whose brightness is from 0 to 1.
pub fn Stone.color(self, brightness: F64) -> Color {
  stops = [@deep, @body, @bright, 0xffffff]
  stop = (brightness * 3.0).floor().to_int_clamped(0, 2)
  (from, to, share) = (stops[stop], stops[stop + 1], brightness * 3.0 - F64(stop))
  Color {
    red: blend(from >> 16, to >> 16, share),
    green: blend(from >> 8, to >> 8, share),
    blue: blend(from, to, share),
  }
}

// Mixes the lowest bytes of two colors.
fn blend(from: Int, to: Int, share: F64) -> Int {
  (F64(from & 255) * (1.0 - share) + F64(to & 255) * share).round().to_int_clamped(0, 255)
}

pub fn Color.hex(self) -> Text { "#{@red.hex(2)}{@green.hex(2)}{@blue.hex(2)}" }

expect [0.0, 0.5, 1.0].map(brightness => Stone.ruby.color(brightness).hex())
  == ["#24000a", "#da2244", "#ffffff"]
