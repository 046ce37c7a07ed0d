# The same freeze as in freeze-1.txt, ten seconds later.
thread 1 init
  at __schedule+0x48/0x394
  at do_epoll_wait+0x20/0x35c
thread 96 kswapd0
  at __schedule+0x48/0x394
  at __mutex_lock+0x48/0x210
  at ion_shrink+0x20/0x37c
  at shrink_slab+0x68/0xb8
  at kswapd+0x10/0x324
  wants ion_lock@88e2c0
thread 231 irq/302-touch
  at __schedule+0x48/0x394
  at wait_for_completion+0x40/0xb0
  at geni_i2c_xfer+0x34/0x31c
  at touch_irq+0x14/0x9c
  holds i2c_bus_lock@c4a1e0
thread 274 kworker/u16:3
  at __schedule+0x48/0x394
  at __mutex_lock+0x48/0x210
  at i2c_transfer+0x28/0x2fc
  at touch_resume+0x60/0x398
  at process_one_work+0x10/0x2b4
  holds touch_mutex@b27f48
  wants i2c_bus_lock@c4a1e0
thread 288 charger
  at __schedule+0x48/0x394
  at __mutex_lock+0x48/0x210
  at i2c_transfer+0x28/0x2fc
  at battery_read+0x28/0x27c
  wants i2c_bus_lock@c4a1e0
thread 455 logd
  at __schedule+0x48/0x394
  at unix_dgram_recvmsg+0x38/0x388
thread 612 surfaceflinger
  at __schedule+0x48/0x394
  at __mutex_lock+0x48/0x210
  at touch_notify+0x60/0x1ac
  at drm_atomic_commit+0x5c/0x94
  holds modeset_lock@9d0310
  wants touch_mutex@b27f48
thread 640 composer
  at __schedule+0x48/0x394
  at __mutex_lock+0x48/0x210
  at drm_modeset_lock+0x34/0x234
  at drm_ioctl+0x24/0x30c
  wants modeset_lock@9d0310
thread 901 cameraserver
  at __schedule+0x48/0x394
  at down_read+0x6c/0x320
  at do_page_fault+0x18/0x334
  at ion_map_user+0x34/0xb8
  holds ion_lock@88e2c0
  wants mmap_lock@71c5a8
thread 905 camera-jpeg
  at __schedule+0x48/0x394
  at __mutex_lock+0x48/0x210
  at ion_mmap+0x58/0x228
  at do_mmap+0x58/0xf8
  holds mmap_lock@71c5a8
  wants ion_lock@88e2c0
thread 1101 binder:1100_1
  at __schedule+0x48/0x394
  at binder_thread_read+0x38/0x234
  at binder_ioctl+0x10/0x20c
thread 1102 binder:1100_2
  at __schedule+0x48/0x394
  at binder_thread_read+0x38/0x234
  at binder_ioctl+0x10/0x20c
thread 1103 binder:1100_3
  at __schedule+0x48/0x394
  at binder_thread_read+0x38/0x234
  at binder_ioctl+0x10/0x20c
thread 1320 sqlite
  at __schedule+0x48/0x394
  at __mutex_lock+0x48/0x210
  at journal_start+0x44/0x118
  at ext4_sync_file+0x5c/0x178
  wants journal_lock@5f6a90
thread 1344 installd
  at __schedule+0x48/0x394
  at __mutex_lock+0x48/0x210
  at journal_start+0x44/0x118
  at ext4_sync_file+0x5c/0x178
  wants journal_lock@5f6a90
thread 1502 RenderThread
  at __schedule+0x48/0x394
  at __mutex_lock+0x48/0x210
  at drm_modeset_lock+0x34/0x234
  at drm_ioctl+0x24/0x30c
  wants modeset_lock@9d0310
thread 2210 RenderThread
  at __schedule+0x48/0x394
  at __mutex_lock+0x48/0x210
  at drm_modeset_lock+0x34/0x234
  at drm_ioctl+0x24/0x30c
  wants modeset_lock@9d0310
thread 2377 RenderThread
  at __schedule+0x48/0x394
  at __mutex_lock+0x48/0x210
  at drm_modeset_lock+0x34/0x234
  at drm_ioctl+0x24/0x30c
  wants modeset_lock@9d0310
