[  312.100001] sysrq: Show State
[  312.100002] task:irq/302-touch   state:D stack:    0 pid:  231 ppid:     2 flags:0x00000008
[  312.100003] Call trace:
[  312.100004]  __schedule+0x48/0x394
[  312.100005]  geni_i2c_xfer+0x34/0x31c [i2c_geni]
<6>[  312.100006][ T4410] task:kworker/u16:3   state:D stack:0     pid:274   tgid:274   ppid:2      flags:0x00000008
<6>[  312.100007][ T4410] Workqueue: events touch_resume
<6>[  312.100008][ T4410] Call trace:
<6>[  312.100009][ T4410]  __schedule+0x48/0x394
<4>[  312.100010][  T455] healthd: battery l=57
<6>[  312.100011][ T4410]  __rt_mutex_slowlock+0x60/0x1c0
<6>[  312.100012][ T4410]  i2c_transfer+0x28/0x2fc
[  312.100013] task:Jit thread pool state:D stack:0     pid:612   tgid:600   ppid:1      flags:0x04000001
[  312.100014] Call trace:
[  312.100015]  __mutex_lock+0x48/0x210
[  312.100016]  touch_notify+0x60/0x1ac
[  312.100017]
[  312.100018] Showing all locks held in the system:
[  312.100019] 1 lock held by irq/302-touch/231:
[  312.100020]  #0: ffffff8012c4a1e0 (i2c_bus){+.+.}-{3:3}, at: i2c_transfer+0x28/0x2fc
[  312.100021] 3 locks held by kworker/u16:3/274:
[  312.100022]  #0: ffffff8000010948 ((wq_completion)events){+.+.}-{0:0}, at: process_one_work+0x10/0x2b4
[  312.100023]  #1: ffffff8012b27f48 (&ts->mutex){+.+.}-{3:3}, at: touch_resume+0x30/0x398
[  312.100024]  #2: ffffff8012c4a1e0 (i2c_bus){+.+.}-{3:3}, at: i2c_transfer+0x28/0x2fc
[  312.100025] 1 lock held by Jit thread pool/612:
[  312.100026]  #0: ffffff8012b27f48 (&ts->mutex/1){+.+.}-{3:3}, at: touch_notify+0x60/0x1ac
