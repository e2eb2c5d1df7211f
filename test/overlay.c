// overlay LIBRARY SEED: uses the library, and then puts other memory in place of drawn pages of it.
// It prints its ID, the copies that it still has, whether any data was replaced, and how many pages
// of the file are left, of its code and of the rest. Then it waits.
// overlay LIBRARY SEED map: only maps the whole file, protects and writes some of it, and waits.
#define _GNU_SOURCE
#include <dlfcn.h>
#include <fcntl.h>
#include <link.h>
#include <stdio.h>
#include <stdlib.h>
#include <string.h>
#include <sys/mman.h>
#include <unistd.h>

enum { PAGE = 4096, WRITABLE = PROT_READ | PROT_WRITE };
enum Kind { KEPT, PRIVATE, SHARED, OTHER_FILE, UNMAPPED };
static int copies, is_overlaid, code_left, rest_left;

// The page is in RAM, isn't a file's, and is only this process's.
static int is_copy(char *page) {
  unsigned long long entry;
  int flags = open("/proc/self/pagemap", O_RDONLY);
  if (pread(flags, &entry, 8, (size_t)page / PAGE * 8) != 8) abort();
  close(flags);
  return entry >> 61 == 4 && entry >> 56 & 1;
}

static void replace(char *page, enum Kind kind, int protection) {
  int file = kind == OTHER_FILE ? memfd_create("other", 0) : -1;
  if (file >= 0 && ftruncate(file, PAGE)) abort();
  int flags = (kind == SHARED ? MAP_SHARED : MAP_PRIVATE) | (file < 0 ? MAP_ANONYMOUS : 0);
  if (mmap(page, PAGE, WRITABLE, MAP_FIXED | flags, file, 0) != page) abort();
  page[9] = 1;
  if (kind == UNMAPPED ? munmap(page, PAGE) : mprotect(page, PAGE, protection)) abort();
  close(file);
}

static int overlay(struct dl_phdr_info *loaded, size_t size, void *path) {
  if (strcmp(loaded->dlpi_name, path)) return 0;

  ElfW(Phdr) segments[loaded->dlpi_phnum];
  memcpy(segments, loaded->dlpi_phdr, sizeof segments);
  for (ElfW(Phdr) *segment = segments; segment < segments + loaded->dlpi_phnum; segment++) {
    if (segment->p_type != PT_LOAD) continue;

    // None of a segment is replaced, or some of it, or all.
    int thirds = rand() % 4, is_code = segment->p_flags & PF_X, is_data = segment->p_flags & PF_W;
    char *start = (char *)loaded->dlpi_addr + segment->p_vaddr;
    for (char *page = start - (size_t)start % PAGE; page < start + segment->p_memsz; page += PAGE) {
      enum Kind kind = rand() % 3 >= thirds ? KEPT : is_code ? PRIVATE : 1 + rand() % 4;
      if (kind != KEPT) replace(page, kind, is_code ? PROT_READ | PROT_EXEC : WRITABLE);

      int is_from_file = page < start + segment->p_filesz;
      if (kind == KEPT && is_from_file) ++*(is_code ? &code_left : &rest_left);
      if (!is_data || kind == UNMAPPED) continue;

      if (kind == KEPT || (kind == PRIVATE && !is_from_file)) copies += is_copy(page);
      else is_overlaid = 1;
    }
  }

  return 1;
}

static void map_whole(char *path) {
  int protections[] = {PROT_READ, WRITABLE, PROT_READ | PROT_EXEC}, file = open(path, O_RDONLY);
  long pages = (lseek(file, 0, SEEK_END) + PAGE - 1) / PAGE;
  int protection = protections[rand() % 3];
  char *bytes = mmap(0, pages * PAGE, protection, MAP_PRIVATE, file, 0);
  char *page = bytes + rand() % pages * PAGE;

  // Code that's followed by a writable page can have just the maps of a load.
  if (rand() % 2 && !(protection & PROT_EXEC) && !mprotect(page, PAGE, WRITABLE)) page[9]++;
}

int main(int argc, char **argv) {
  srand(atoi(argv[2]));
  if (argc > 3) {
    map_whole(argv[1]);
  } else {
    ((long (*)(void))dlsym(dlopen(argv[1], RTLD_NOW), "browse"))();
    if (!dl_iterate_phdr(overlay, argv[1])) return 1;
  }

  printf("%d %d %d %d %d\n", getpid(), copies, is_overlaid, code_left, rest_left);
  fflush(stdout);
  sleep(60);
}
