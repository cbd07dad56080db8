# Notes

## Open questions about the spec
- **What makes two reports one build?** The spec doesn't say how a report names its build. We go by
  the `X-Build-Id` header, or else by the sender and a subject that has a build number. A bot that
  mails one build under two different subjects, with no such header, is counted twice.
- **Is an archive about one source tree?** We assume so. A path says nothing about its repository
  once its build directory is gone, so `src/main.c` of two projects is one file. Give each project's
  archive its own run.
- **How alike must two errors be?** The whole normalized block has to match, including the source
  line that it quotes. So two mistakes in one file stay apart even if their messages are the same,
  and one mistake appears twice if two compilers word it differently.

## Rules that must always hold
1. Errors in different source files never merge.
2. The same mistake looks the same in every build, whatever its build directory, temporary paths
   and line numbers.
3. Normalizing an already normalized error changes nothing.
4. Every error block belongs to exactly one group.
5. A group's count is the number of distinct builds that it appeared in, and its first and last
   builds are the earliest and the latest of those.
6. A report with no recognizable error block is listed, and never dropped.
