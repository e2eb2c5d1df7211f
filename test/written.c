// written LIBRARY: uses the library as the helper does, and prints where its data now differs from
// its file. For each run of such bytes, that's the first and the last, by the library's addresses.
#define _GNU_SOURCE
#include <dlfcn.h>
#include <link.h>
#include <stdio.h>
#include <string.h>

static int compare(struct dl_phdr_info *loaded, size_t size, void *path) {
  if (strcmp(loaded->dlpi_name, path)) return 0;

  FILE *file = fopen(path, "rb");
  for (int i = 0; i < loaded->dlpi_phnum; i++) {
    const ElfW(Phdr) *segment = &loaded->dlpi_phdr[i];
    if (segment->p_type != PT_LOAD || !(segment->p_flags & PF_W)) continue;

    const unsigned char *memory = (void *)(loaded->dlpi_addr + segment->p_vaddr);
    fseek(file, segment->p_offset, SEEK_SET);
    int was_changed = 0;
    for (size_t at = 0; at <= segment->p_memsz; at++) {
      int original = at < segment->p_filesz ? getc(file) : 0;
      int is_changed = at < segment->p_memsz && memory[at] != original;
      if (is_changed != was_changed) printf("%zu\n", (size_t)segment->p_vaddr + at - was_changed);
      was_changed = is_changed;
    }
  }

  return 1;
}

int main(int argc, char **argv) {
  void *library = argc == 2 ? dlopen(argv[1], RTLD_NOW) : NULL;
  if (!library) return 1;

  ((long (*)(void))dlsym(library, "browse"))();
  return !dl_iterate_phdr(compare, argv[1]);
}
