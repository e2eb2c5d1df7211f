// helper LIBRARY SECONDS: uses the library, prints its own ID, and then waits.
#include <dlfcn.h>
#include <stdio.h>
#include <stdlib.h>
#include <unistd.h>

int main(int argc, char **argv) {
  if (argc != 3) return 2;

  void *library = dlopen(argv[1], RTLD_NOW);
  if (!library) {
    fprintf(stderr, "%s\n", dlerror());
    return 1;
  }

  long (*browse)(void) = (long (*)(void))dlsym(library, "browse");
  browse();
  printf("%d\n", getpid());
  fflush(stdout);
  sleep(atoi(argv[2]));
}
