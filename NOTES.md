# Notes

## Open questions
- **Whose is the trial budget?** Staff set one for a cluster, and each study (one researcher's
  experiment on one problem) gets that much. So a researcher who opens a second study gets a second
  budget. If it should be shared by all of her studies, that has to change.
- **How is a part of a minute counted?** Each machine is charged for each minute that it began, so
  61 seconds on 4 machines cost 8 machine minutes, and not 5.
- **What is a machine size?** Staff enter both readings: a machine's memory, and the numbers of
  machines that a job may ask for. Machines of another kind are entered as another cluster.
- **How far does "already ran out of memory" reach?** Over one study. The service can't tell that
  two studies are about the same program and input.

## Rules that must always hold
1. A trial that I'm asked to run can't cost more than I have left, even if it runs to its limit.
2. I'm charged once for a trial, in whole machine minutes, and a result that I reported is never
   lost or changed.
3. A run that timed out only says that the job needs longer. It's never taken as the job's time.
4. I'm never told to use a setup that already ran out of memory.
5. Whatever I'm told to request, the queue allows.
6. If my recommendation goes beyond the trials that finished, it says so.
7. Only I can see or change my studies, and only support staff can change a cluster.
