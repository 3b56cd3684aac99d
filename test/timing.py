"""Times a command, for the scripts beside this file."""
import resource
import subprocess
from typing import NamedTuple

# The clock is too coarse to tell times apart that are closer than this, in seconds.
CLOCK_SLACK = 0.1


class Run(NamedTuple):
    """The times are the processor's, on which a busy machine has little effect."""

    output: bytes
    user_time: float  # In the command's own code.
    total_time: float  # In the system's too, as for memory and pipes.


def timed(command, given):
    before = resource.getrusage(resource.RUSAGE_CHILDREN)
    output = subprocess.check_output(command, input=given)
    after = resource.getrusage(resource.RUSAGE_CHILDREN)
    user_time = after.ru_utime - before.ru_utime
    return Run(output, user_time, user_time + after.ru_stime - before.ru_stime)


def is_within(time, allowed):
    return time <= allowed + CLOCK_SLACK
