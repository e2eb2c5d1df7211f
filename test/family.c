// family LIBRARY WORKERS WHEN: loads the library, and forks that many workers. If WHEN is "before",
// it browses once before it forks, and otherwise they all browse afterward. Then it prints all of
// their IDs, and waits. The workers end when it does.
#include <dlfcn.h>
#include <signal.h>
#include <stdio.h>
#include <stdlib.h>
#include <string.h>
#include <sys/prctl.h>
#include <unistd.h>

int main(int argc, char **argv) {
  void *library = argc == 4 ? dlopen(argv[1], RTLD_NOW) : NULL;
  int ready[2];
  if (!library || pipe(ready)) return 1;

  long (*browse)(void) = (long (*)(void))dlsym(library, "browse");
  int is_before = !strcmp(argv[3], "before");
  if (is_before) browse();

  for (int left = atoi(argv[2]); left > 0; left--) {
    int worker = fork();
    if (worker == 0) {
      prctl(PR_SET_PDEATHSIG, SIGTERM);
      if (!is_before) browse();
      _exit(write(ready[1], "", 1) != 1 || sleep(60));
    }

    char byte;
    if (worker < 0 || read(ready[0], &byte, 1) != 1) return 1;
    printf("%d ", worker);
  }

  if (!is_before) browse();
  printf("%d\n", getpid());
  fflush(stdout);
  sleep(60);
}
