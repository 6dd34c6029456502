# Fair Robot Trial Rankings

An HTTP service, on Postgres, that ranks a lab's robot grasping methods only on the setups that both of a pair attempted.
