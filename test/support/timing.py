"""Times a step of a script."""
import contextlib
import time
import types


@contextlib.contextmanager
def timed(title):
    """Prints how long the block took, and leaves that in the `seconds` of what it yields."""
    timer, began = types.SimpleNamespace(), time.monotonic()
    yield timer
    timer.seconds = time.monotonic() - began
    print(f"{title}: {timer.seconds:.1f} s")
