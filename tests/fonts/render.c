// Prints the ink of some letters, as FreeType renders them. No test runs this, but it made
// dejavu_sans_64.txt:
//
//     cc render.c $(pkg-config --cflags --libs freetype2) -o render
//     ./render DejaVuSans.ttf 64 " Eadeghiloprtuxy" > dejavu_sans_64.txt
//
// Each letter starts with its code, its left and top from the pen on the baseline, and its advance.

#include <stdio.h>
#include <stdlib.h>
#include <ft2build.h>
#include FT_FREETYPE_H

int main(int argc, char **argv) {
  FT_Library library;
  FT_Face face;
  if (argc != 4 || FT_Init_FreeType(&library) || FT_New_Face(library, argv[1], 0, &face)) return 1;
  if (FT_Set_Pixel_Sizes(face, 0, atoi(argv[2]))) return 1;

  for (char *letter = argv[3]; *letter; letter++) {
    if (FT_Load_Char(face, *letter, FT_LOAD_RENDER)) return 1;
    FT_GlyphSlot glyph = face->glyph;
    if (letter != argv[3]) putchar('\n');
    printf("%d %d %d %ld\n", *letter, glyph->bitmap_left, -glyph->bitmap_top, glyph->advance.x / 64);
    for (unsigned y = 0; y < glyph->bitmap.rows; y++) {
      unsigned char *row = glyph->bitmap.buffer + y * glyph->bitmap.pitch;
      for (unsigned x = 0; x < glyph->bitmap.width; x++) putchar(row[x] ? '#' : '.');
      putchar('\n');
    }
  }
}
