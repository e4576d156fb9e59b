hostname oslo-r1
!
interface GigabitEthernet0/1
 description To Bergen, CID NX-1001
!
interface GigabitEthernet0/2
 description To Tromso, CID NX-10012 (was NX-2040)
!
