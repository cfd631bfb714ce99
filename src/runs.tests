test number_in {
  "run-12"         => 12
  "run-007"        => none
  "run-+7"         => none
  "run--7"         => none
  "run-5000000000" => 5000000000
  "run-12-saved"   => none
}

test number_to_follow {
  "run-12"         => 12
  "run-007"        => 7
  "run-+7"         => 7
  "run--7"         => none
  "run-5000000000" => none
  "run-12-saved"   => none
}
